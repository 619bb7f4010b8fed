// Correcting, replacing and removing a reading that was entered with "Also for".
import test_tabs { BrowserTab, open_tab, wait }
import ../helpers {
  add_batch, add_reading, choose, come_back, correct_to, delete, drain, go, leave_practice, listed,
  log_of, rename, shown, start, start_both, start_soak, start_three, steps_marked,
}
import ../saves { save_of, saved_shed, store }

with test_tabs

const evening = "Correct Mon, Mar 1, 9:00 PM"

fn share(tab: BrowserTab, celsius: Str, others: [Str]) {
  choose(tab, "Main")
  for name in others { tab.click(name) }
  add_reading(tab, celsius)
}

fn open_evening(tab: BrowserTab, name: Str) {
  choose(tab, name)
  go(tab, "Soak")
  tab.click(evening)
}

fn move_to(tab: BrowserTab, taken: Str) {
  tab.type("Date and time", taken)
  tab.click("Save correction")
}

fn sow(tab: BrowserTab, name: Str) {
  drain(tab, name)
  go(tab, "Sprout")
  tab.click("I've sown it")
}

fn figures(tab: BrowserTab) -> Text { listed(tab).replace(" of 100", "") }

test "a shared reading is corrected, removed and brought back in both tubs, and not in a third" {
  var tab = come_back(start_three("10", "14", "8"), 12h)
  share(tab, "21", ["Sticky"])
  choose(tab, "Late")
  add_reading(tab, "21")
  tab = come_back(tab, 12h)
  open_evening(tab, "Sticky")
  named = shown(tab, "dialog")
  correct_to(tab, "12")
  expect figures(tab) == "Main 11.0 | Sticky 13.0 | Late 14.5"
  expect named.contains("Main") and not named.contains("Late")
  open_evening(tab, "Main")
  tab.click("Remove")
  expect figures(tab) == "Main 10.0 | Sticky 14.0 | Late 14.5"
  tab.click("Undo")
  expect figures(tab) == "Main 11.0 | Sticky 13.0 | Late 14.5"
  tab.reload()
  open_evening(tab, "Main")
  correct_to(tab, "16")
  expect figures(tab) == "Main 13.0 | Sticky 15.0 | Late 14.5"
}

test "replacing a shared reading names the other tub, and replaces it there too" {
  tab = come_back(start_both("10", "14"), 12h)
  share(tab, "21", ["Sticky"])
  add_reading(tab, "12")
  question = shown(tab, "dialog")
  tab.click("Replace it")
  expect figures(come_back(tab, 12h)) == "Main 11.0 | Sticky 13.0"
  expect question.contains("Sticky")
}

test "a shared reading can't be moved to before the start of any of its soaks" {
  var tab = start_soak("10")
  rename(tab, "Main")
  tab = come_back(tab, 6h)
  add_batch(tab, "Sticky")
  start(tab, "14")
  tab = come_back(tab, 18h)
  share(tab, "20", ["Sticky"])
  tab.click("Correct Tue, Mar 2, 9:00 AM")
  move_to(tab, "2027-03-01T12:00")
  expect figures(tab) == "Main 10.0 | Sticky 10.5"
  expect shown(tab, "dialog .problem")
    == "That's before Sticky went in the water, so no batch was changed."
  move_to(tab, "2027-03-01T21:00")
  expect figures(tab) == "Main 15.0 | Sticky 13.5"
}

// All three share 30 °C from the first evening, and it's now March 5 at 9:00 AM.
fn three_at_their_target() -> BrowserTab {
  tab = come_back(start_three("10", "10", "10"), 12h)
  share(tab, "30", ["Sticky", "Late"])
  come_back(tab, 84h)
}

test "a correction reaches a drained batch, but not a sown one, which then keeps its own" {
  tab = three_at_their_target()
  expect figures(tab) == "Main 110.0 | Sticky 110.0 | Late 110.0"
  drain(tab, "Sticky")
  sow(tab, "Late")
  open_evening(tab, "Main")
  correct_to(tab, "20")
  expect figures(tab) == "Main 75.0 | Sticky 75.0"
  choose(tab, "Sticky")
  expect steps_marked(tab, "Locked") == "Sprout | Count"
  expect shown(tab, "#past tbody tr:has(button)").starts_with("Late Mar 1, 2027, 9:00 AM 110.0")
  tab.click("Reopen Late")
  open_evening(tab, "Late")
  correct_to(tab, "28")
  expect figures(tab) == "Main 75.0 | Sticky 75.0 | Late 103.0"
}

test "a reopened batch shares a reading only if it still matches, and a parted one stays apart" {
  tab = three_at_their_target()
  sow(tab, "Late")
  is_put_back = each(true, false)
  for celsius in ["20", if is_put_back { "30" } else { "22" }] {
    open_evening(tab, "Main")
    correct_to(tab, celsius)
  }

  tab.click("Reopen Late")
  for celsius in ["22", "24"] {
    open_evening(tab, "Late")
    expect shown(tab, "dialog").contains("It's shared with Main and Sticky,") == is_put_back
    correct_to(tab, celsius)
  }

  others = if is_put_back { "89.0" } else { "82.0" }
  expect figures(tab) == "Main {others} | Sticky {others} | Late 89.0"
}

test "a minute that another tub has a reading for is refused, naming the first in the round" {
  var tab = come_back(start_three("10", "10", "10"), 12h)
  share(tab, "20", ["Late", "Sticky"])
  tab = come_back(tab, 12h)
  for name in ["Late", "Sticky"] {
    choose(tab, name)
    add_reading(tab, "12")
  }

  open_evening(tab, each("Main", "Late"))
  move_to(tab, "2027-03-02T09:00")
  expect shown(tab, "dialog .problem")
    == "Sticky already has a reading for that minute, so no batch was changed."
  expect figures(tab) == "Main 15.0 | Sticky 15.0 | Late 15.0"
}

test "Undo reaches no tub if another reading has taken the minute in one" {
  tab = come_back(start_both("10", "10"), 12h)
  share(tab, "20", ["Sticky"])
  for step in [evening, "Remove"] { tab.click(step) }
  expect tab.is_visible("Main and Sticky: Reading removed.")
  choose(tab, "Sticky")
  add_reading(tab, "12")
  tab.click("Undo")
  expect tab.is_visible("That can't be undone, as the log has changed since.")
  expect log_of(tab, "Main") == "10.0" and log_of(tab, "Sticky") == "12.0 | 10.0"
}

test "Undo leaves out a tub that another tab has deleted, and goes if it enters for one" {
  tab = three_at_their_target()
  other = open_tab("/")
  open_evening(tab, "Main")
  tab.click("Remove")
  if each(true, false) {
    delete(other, "Late")
    tab.click("Undo")
    expect figures(tab) == "Main 110.0 | Sticky 110.0"
  } else {
    choose(other, "Late")
    other.click("I changed the water")
    expect not tab.is_visible("Undo")
  }
}

test "Undo is refused once the tub where she pressed Remove is deleted" {
  var tab = come_back(start_both("10", "14"), 12h)
  share(tab, "20", ["Sticky"])
  tab = come_back(tab, 12h)
  expect figures(tab) == "Main 15.0 | Sticky 17.0"
  open_evening(tab, "Main")
  tab.click("Remove")
  delete(tab, "Main")
  tab.click("Undo")
  expect tab.is_visible("That batch has been deleted.") and figures(tab) == "Sticky 14.0"
}

test "a water change's Undo takes the place of a removal's, and lasts ten seconds" {
  var tab = come_back(start_both("10", "10"), 12h)
  share(tab, "20", ["Sticky"])
  tab = come_back(tab, 12h)
  open_evening(tab, "Main")
  for step in ["Remove", "I changed the water"] { tab.click(step) }
  expect shown(tab, ".toast") == "Main: Fresh water! The soak carries on. Undo ×"
  tab.click("Undo")
  expect tab.is_visible("Time for fresh water!") and figures(tab) == "Main 10.0 | Sticky 10.0"
  tab.click("I changed the water")
  wait(9s)
  expect tab.is_visible("Undo")
  wait(2s)
  expect not tab.is_visible("Undo")
}

test "two tabs can't both correct one reading, even from different tubs" {
  tab = three_at_their_target()
  other = open_tab("/")
  open_evening(tab, "Main")
  open_evening(other, "Late")
  correct_to(other, "20")
  tab.click(each("Save correction", "Remove"))
  expect tab.is_visible("That reading has been changed in another tab. Check it in the log.")
  expect figures(tab) == "Main 75.0 | Sticky 75.0 | Late 75.0"
}

test "a tab that has missed a reopening removes the reading there too, and brings it back" {
  tab = three_at_their_target()
  sow(tab, "Late")
  open_evening(tab, "Main")
  var shed = saved_shed(tab)
  shed.apply(:reopen(3))
  store(tab, save_of(shed), is_heard: false)
  tab.click("Remove")
  expect figures(tab) == "Main 40.0 | Sticky 40.0 | Late 40.0"
  tab.click("Undo")
  expect figures(tab) == "Main 110.0 | Sticky 110.0 | Late 110.0"
}

test "a correction in practice reaches the practice copies alone" {
  tab = three_at_their_target()
  tab.click("+1 day")
  open_evening(tab, "Sticky")
  correct_to(tab, "20")
  expect figures(tab) == "Main 95.0 | Sticky 95.0 | Late 95.0"
  leave_practice(tab)
  expect figures(tab) == "Main 110.0 | Sticky 110.0 | Late 110.0"
}

test "equal readings in a save from before shared ones were marked stay separate" {
  var tab = open_tab("/")
  store(
    tab,
    `{"stet_version":2,"real":{"under_way":[{"id":1,"name":"Main","batch":{"soak":{"readings":{"all":[{"at":30064860,"celsius":10.0},{"at":30065580,"celsius":21.0}]}}}},{"id":2,"name":"Sticky","batch":{"soak":{"readings":{"all":[{"at":30064860,"celsius":10.0},{"at":30065580,"celsius":21.0}]}}}}],"past":[],"next_id":3}}`,
  )
  tab = come_back(tab, 24h)
  open_evening(tab, "Main")
  expect not shown(tab, "dialog").contains("Sticky")
  correct_to(tab, "12")
  expect figures(tab) == "Main 11.0 | Sticky 15.5"
}

test "a save in which a reading is marked as shared still has it shared" {
  var tab = open_tab("/")
  store(
    tab,
    `{"stet_version":2,"real":{"under_way":[{"id":1,"name":"Main","batch":{"soak":{"readings":{"all":[{"at":30064860,"celsius":10.0},{"at":30065580,"celsius":21.0,"share":{"number":1,"ids":[1,2]}}]}}}},{"id":2,"name":"Sticky","batch":{"soak":{"readings":{"all":[{"at":30064860,"celsius":14.0},{"at":30065580,"celsius":21.0,"share":{"number":1,"ids":[1,2]}}]}}}}],"past":[],"next_id":3,"next_share":2}}`,
  )
  tab = come_back(tab, 24h)
  open_evening(tab, "Main")
  correct_to(tab, "12")
  expect figures(tab) == "Main 11.0 | Sticky 13.0" and saved_shed(tab).next_share == 2
}
