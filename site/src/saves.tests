// How the page tests read and write what the page has saved.
import json
import test_tabs { BrowserTab, open_tab }
import time
import ./rules/batch { Batch }
import ./rules/notebook { Saved }
import ./rules/readings { Reading }
import ./rules/shed { Shed }
import ./rules/soak { Soak }
import ./rules/units { Celsius, Minute }

// It's written out again here, since a page that changed it would lose every save.
const storage_key = "rice-notebook"

// A time such as "2027-03-01T09:00", in UTC, which is a tab's zone unless its test sets another.
pub fn minute(date_and_time: Str) -> Minute {
  moment = time.parse("{date_and_time}:00Z") else panic("that isn't a date and time")
  moment.seconds() / 60
}

pub fn saved_text(tab: BrowserTab) -> Text? { tab.stored(:unsent, storage_key) }

pub fn saved_shed(tab: BrowserTab) -> Shed {
  json.decode<Saved>(saved_text(tab) else panic("nothing is saved")).real
}

pub fn save_of(shed: Shed) -> Text { json.encode(Saved { real: shed }) }

// Saves as another tab would. Write the text by hand only for an old format or a broken save.
pub fn store(tab: BrowserTab, text: Str, is_heard: Bool = true) {
  tab.store(:unsent, storage_key, text, is_heard: is_heard)
}

// A soak with one reading.
pub fn soak_from(start: Str, celsius: Celsius) -> Soak {
  Soak(Reading { at: minute(start), celsius })
}

// Opens the page on a batch that would be slow to enter, or that only a wrong clock could make.
pub fn open_on(batch: Batch) -> BrowserTab {
  tab = open_tab("/")
  store(tab, save_of(Shed("Batch 1", batch)))
  tab.reload()
  tab
}
