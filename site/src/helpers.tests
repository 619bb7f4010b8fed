// What the page tests share. Their clock starts on Monday, March 1, 2027, just after 9:00 AM.
import test_tabs { BrowserTab, css, open_tab, wait }

pub fn go(tab: BrowserTab, step: Str) { tab.click(css("[role=tab]", showing: step)) }

// The text of all that matches. Browsers differ in the kind of space that they put before "AM".
pub fn shown(tab: BrowserTab, selector: Str) -> Text {
  tab.texts(css(selector)).join(" | ").replace("\u{202f}", " ")
}

pub fn steps_marked(tab: BrowserTab, mark: Str) -> Text {
  shown(tab, "[aria-label={mark}] + .step-name")
}

pub fn start_soak(celsius: Str) -> BrowserTab {
  tab = open_tab("/")
  start(tab, celsius)
  tab
}

pub fn start(tab: BrowserTab, celsius: Str) {
  go(tab, "Soak")
  tab.type("Water temperature in °C", celsius)
  tab.click("Start the soak")
}

pub fn set_target(tab: BrowserTab, name: Str, value: Str) {
  tab.click("Targets")
  tab.type(css("#{name}"), value)
  tab.click("Save targets")
}

pub fn add_batch(tab: BrowserTab, name: Str) {
  tab.click("New batch")
  tab.type("Name", name)
  tab.click("Add batch")
}

pub fn rename(tab: BrowserTab, name: Str) {
  tab.click(css("[aria-label^=Rename]"))
  tab.type("Name", name)
  tab.click("Save name")
}

pub fn delete(tab: BrowserTab, name: Str) {
  choose(tab, name)
  for step in ["Delete {name}", "Delete this batch"] { tab.click(step) }
}

// Starts Main and then Sticky, which is left on show.
pub fn start_both(main: Str, sticky: Str) -> BrowserTab {
  tab = start_soak(main)
  rename(tab, "Main")
  add_batch(tab, "Sticky")
  start(tab, sticky)
  tab
}

// Starts Main, Sticky and then Late, which is left on show.
pub fn start_three(main: Str, sticky: Str, late: Str) -> BrowserTab {
  tab = start_both(main, sticky)
  add_batch(tab, "Late")
  start(tab, late)
  tab
}

pub fn choose(tab: BrowserTab, name: Str) { tab.click(css("#round .name", text: name)) }

// The name and degree-days of each batch in the round.
pub fn listed(tab: BrowserTab) -> Text { shown(tab, "#round .lot").replace(" degree-days", "") }

pub fn add_reading(tab: BrowserTab, celsius: Str) {
  tab.type("Water temperature in °C", celsius)
  tab.click("Add reading")
}

// The batches that are ticked under "Also for".
pub fn ticked(tab: BrowserTab) -> List<Text> {
  tab.texts(css("#also-for label")).filter(name => tab.is_checked(name))
}

// The temperatures in a batch's log, latest first.
pub fn log_of(tab: BrowserTab, name: Str) -> Text {
  choose(tab, name)
  shown(tab, "#log tbody strong")
}

pub fn add_earlier(tab: BrowserTab, celsius: Str, taken: Str) {
  tab.click("Earlier…")
  tab.type("Date and time", taken)
  add_reading(tab, celsius)
}

// Types over the temperature in the open dialog for correcting a reading, and doesn't save it.
pub fn retype(tab: BrowserTab, celsius: Str) { tab.type(css("#corrected-reading"), celsius) }

// The same, and saves it.
pub fn correct_to(tab: BrowserTab, celsius: Str) {
  retype(tab, celsius)
  tab.click("Save correction")
}

// `taken` is the reading's time as the log shows it.
pub fn correct_reading(tab: BrowserTab, taken: Str, celsius: Str) {
  tab.click("Correct {taken}")
  correct_to(tab, celsius)
}

pub fn set_sowing_day(tab: BrowserTab, date: Str) {
  tab.type("Sowing day", date)
  tab.press("enter")
}

pub fn drain(tab: BrowserTab, name: Str) {
  choose(tab, name)
  tab.click("I've drained the tub")
}

// Without `out_of`, the sample has the size that the form offers.
pub fn count(tab: BrowserTab, sprouted: Str, out_of: Str? = none) {
  if out_of is some(grains) { tab.type("Grains in the sample", grains) }
  tab.type("Sprouted grains", sprouted)
  tab.click("Check the count")
}

// Goes back to real time, and says yes to losing what was entered in practice.
pub fn leave_practice(tab: BrowserTab) {
  for step in ["Back to real time", "Leave practice"] { tab.click(step) }
}

// Closes the page, and opens it again after this much real time.
pub fn come_back(tab: BrowserTab, later: Duration) -> BrowserTab {
  tab.close()
  wait(later)
  open_tab("/")
}

// Opens another tab, which goes into practice and back to real time.
pub fn practice_and_leave() -> BrowserTab {
  tab = open_tab("/")
  for step in ["+1 h", "Back to real time"] { tab.click(step) }
  tab
}

// A practice batch that reached its target and was drained, on March 11 at 9:00 AM.
pub fn drained_batch() -> BrowserTab {
  tab = start_soak("10")
  tab.click("To the target")
  tab.click("I've drained the tub")
  tab
}

// The same, in real time.
pub fn really_drained_batch() -> BrowserTab {
  tab = come_back(start_soak("10"), 240h)
  tab.click("I've drained the tub")
  tab
}

// What each line of the round says is to be done.
pub fn jobs_shown(tab: BrowserTab) -> List<Text> {
  shown(tab, "#round .jobs").split_text(" | ").list().map(it => Text(it))
}

// Lines are numbered from 1.
pub fn choose_job(tab: BrowserTab, line: Int, job: Str) {
  tab.click(css("#round li:nth-child({line}) .job strong", text: job))
}

// Starts the soak as of Monday at 9:00 AM.
pub fn start_earlier(tab: BrowserTab, celsius: Str) {
  go(tab, "Soak")
  tab.click("Earlier…")
  tab.type("Date and time", "2027-03-01T09:00")
  start(tab, celsius)
}

// Whether all of it is on a phone's screen, below `top`.
pub fn is_in_view(tab: BrowserTab, selector: Str, top: F64 = 0.0) -> Bool {
  box = tab.bounding_box(css(selector))
  box.y >= top and box.y + box.height <= 800.0
}
