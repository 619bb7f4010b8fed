// Correcting, replacing and removing a reading that was entered with "Also for".
import test_tabs { BrowserTab, css }
import ../helpers {
  add_batch, add_reading, choose, come_back, go, listed, rename, shown, start, start_both,
  start_soak, start_three, steps_marked,
}

with test_tabs

const evening = "Correct Mon, Mar 1, 9:00 PM"

fn share(tab: BrowserTab, celsius: Str, others: [Str]) {
  choose(tab, "Main")
  for name in others { tab.click(name) }
  add_reading(tab, celsius)
}

fn open_evening(tab: BrowserTab, name: Str) {
  choose(tab, name)
  go(tab, "Soak")
  tab.click(evening)
}

fn save_as(tab: BrowserTab, celsius: Str) {
  tab.type(css("dialog .temperature input"), celsius)
  tab.click("Save correction")
}

fn move_to(tab: BrowserTab, taken: Str) {
  tab.type("Date and time", taken)
  tab.click("Save correction")
}

fn sow(tab: BrowserTab, name: Str) {
  choose(tab, name)
  tab.click("I've drained the tub")
  go(tab, "Sprout")
  tab.click("I've sown it")
}

fn figures(tab: BrowserTab) -> Text { listed(tab).replace(" of 100", "") }

test "a shared reading is corrected, removed and brought back in both tubs, and not in a third" {
  var tab = come_back(start_three("10", "14", "8"), 12h)
  share(tab, "21", ["Sticky"])
  choose(tab, "Late")
  add_reading(tab, "21")
  tab = come_back(tab, 12h)
  open_evening(tab, "Sticky")
  named = shown(tab, "dialog")
  save_as(tab, "12")
  expect figures(tab) == "Main 11.0 | Sticky 13.0 | Late 14.5"
  expect named.contains("Main") and not named.contains("Late")
  open_evening(tab, "Main")
  tab.click("Remove")
  expect figures(tab) == "Main 10.0 | Sticky 14.0 | Late 14.5"
  tab.click("Undo")
  expect figures(tab) == "Main 11.0 | Sticky 13.0 | Late 14.5"
  tab.reload()
  open_evening(tab, "Main")
  save_as(tab, "16")
  expect figures(tab) == "Main 13.0 | Sticky 15.0 | Late 14.5"
}

test "replacing a shared reading names the other tub, and replaces it there too" {
  tab = come_back(start_both("10", "14"), 12h)
  share(tab, "21", ["Sticky"])
  add_reading(tab, "12")
  question = shown(tab, "dialog")
  tab.click("Replace it")
  expect figures(come_back(tab, 12h)) == "Main 11.0 | Sticky 13.0"
  expect question.contains("Sticky")
}

test "a shared reading can't be moved to before the start of any of its soaks" {
  var tab = start_soak("10")
  rename(tab, "Main")
  tab = come_back(tab, 6h)
  add_batch(tab, "Sticky")
  start(tab, "14")
  tab = come_back(tab, 18h)
  share(tab, "20", ["Sticky"])
  tab.click("Correct Tue, Mar 2, 9:00 AM")
  move_to(tab, "2027-03-01T12:00")
  expect figures(tab) == "Main 10.0 | Sticky 10.5"
  expect shown(tab, "dialog .problem")
    == "That's before Sticky went in the water, so no batch was changed."
  move_to(tab, "2027-03-01T21:00")
  expect figures(tab) == "Main 15.0 | Sticky 13.5"
}

// All three share 30 °C from the first evening, and it's now March 5 at 9:00 AM.
fn three_at_their_target() -> BrowserTab {
  tab = come_back(start_three("10", "10", "10"), 12h)
  share(tab, "30", ["Sticky", "Late"])
  come_back(tab, 84h)
}

test "a correction reaches a drained batch, but not a sown one, which then keeps its own" {
  tab = three_at_their_target()
  expect figures(tab) == "Main 110.0 | Sticky 110.0 | Late 110.0"
  choose(tab, "Sticky")
  tab.click("I've drained the tub")
  sow(tab, "Late")
  open_evening(tab, "Main")
  save_as(tab, "20")
  expect figures(tab) == "Main 75.0 | Sticky 75.0"
  choose(tab, "Sticky")
  expect steps_marked(tab, "Locked") == "Sprout | Count"
  expect shown(tab, "#past tbody tr:has(button)").starts_with("Late Mar 1, 2027, 9:00 AM 110.0")
  tab.click("Reopen Late")
  open_evening(tab, "Late")
  save_as(tab, "28")
  expect figures(tab) == "Main 75.0 | Sticky 75.0 | Late 103.0"
}
