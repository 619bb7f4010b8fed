import test_tabs { BrowserTab, css, open_blank_tab, open_tab }
import ../helpers {
  add_batch, add_reading, come_back, correct_reading, correct_to, go, listed, practice_and_leave,
  retype, shown, start, start_soak,
}
import ../rules/batch { Batch }
import ../rules/shed { Shed }
import ../saves { save_of, saved_shed, saved_text, soak_from, store }

with test_tabs

// Three readings, 12 hours apart, and then a day's wait.
fn soak_with(second_reading: Str) -> BrowserTab {
  var tab = start_soak("10")
  for celsius in [second_reading, "11"] {
    tab = come_back(tab, 12h)
    add_reading(tab, celsius)
  }

  come_back(tab, 24h)
}

// The same readings, typed afterward in another browser.
fn written_up(second_reading: Str) -> BrowserTab {
  tab = open_tab("/", browser: "other")
  go(tab, "Soak")
  for (taken, celsius, button) in [
    ("2027-03-01T09:00", "10", "Start the soak"),
    ("2027-03-01T21:00", second_reading, "Add reading"),
    ("2027-03-02T09:00", "11", "Add reading"),
  ] {
    tab.click("Earlier…")
    tab.type("Date and time", taken)
    tab.type("Water temperature in °C", celsius)
    tab.click(button)
  }

  tab
}

test "the log lists each reading and what it added, newest first" {
  tab = soak_with("14")
  expect shown(tab, "#log tbody tr:has(button)").split_text(" | ").list() == [
    "Tue, Mar 2, 9:00 AM 11.0 +11.0",
    "Mon, Mar 1, 9:00 PM 14.0 +7.0",
    "Mon, Mar 1, 9:00 AM 10.0 +5.0",
  ]
}

test "after a correction, the whole page is as if she'd typed it right" {
  hasty = soak_with("41")
  careful = written_up("14")
  expect shown(hasty, "#warmth") == "36.5 of 100 degree-days"
  correct_reading(hasty, "Mon, Mar 1, 9:00 PM", "14")
  expect shown(hasty, "#warmth") == "23.0 of 100 degree-days"
  expect hasty.screen() == careful.screen()
  saved = saved_text(careful)
  expect saved is not none and saved_text(hasty) == saved
}

test "a correction that's abandoned changes nothing, and isn't there next time" {
  tab = soak_with("14")
  tab.click("Correct Mon, Mar 1, 9:00 PM")
  retype(tab, "30")
  tab.press("escape")
  expect shown(tab, "#warmth") == "23.0 of 100 degree-days"
  tab.click("Correct Mon, Mar 1, 9:00 PM")
  expect tab.value(css("dialog .temperature input")) == "14.0"
}

test "the first reading moves the start, but can't pass the others or be removed" {
  tab = soak_with("14")
  tab.click("Correct Mon, Mar 1, 9:00 AM")
  expect not tab.is_visible("Remove")
  tab.type("Date and time", "2027-03-01T22:00")
  tab.click("Save correction")
  expect shown(tab, ".problem") == "The soak has to start before its other readings."
  tab.type("Date and time", "2027-02-28T09:00")
  tab.click("Save correction")
  expect shown(tab, "#warmth") == "33.0 of 100 degree-days"
}

test "a reading can be removed, and brought back" {
  tab = soak_with("14")
  tab.click("Correct Mon, Mar 1, 9:00 PM")
  tab.click("Remove")
  expect shown(tab, "#warmth") == "21.0 of 100 degree-days"
  tab.click("Undo")
  expect shown(tab, "#warmth") == "23.0 of 100 degree-days"
}

test "a removal can't be undone over a reading that has taken its minute" {
  tab = soak_with("14")
  add_reading(tab, "31")
  tab.click("Correct Wed, Mar 3, 9:00 AM")
  tab.click("Remove")
  add_reading(tab, "13")
  tab.click("Undo")
  expect tab.is_visible("That can't be undone, as the log has changed since.")
  expect shown(tab, ".thermometer") == "13.0 °C"
}

test "a correction isn't saved if another tab has removed its reading" {
  tab = soak_with("14")
  other = open_tab("/")
  tab.click("Correct Mon, Mar 1, 9:00 PM")
  other.click("Correct Mon, Mar 1, 9:00 PM")
  other.click("Remove")
  tab.click("Save correction")
  expect shown(tab, ".problem") == "That reading is no longer in the log."
  expect not tab.is_visible("Remove")
}

test "a practice correction can't land on the real batch" {
  tab = soak_with("14")
  for step in ["+1 h", "Correct Mon, Mar 1, 9:00 AM"] { tab.click(step) }
  retype(tab, "30")
  other = practice_and_leave()
  tab.click("Save correction")
  expect shown(tab, "#log tbody strong") == "11.0 | 14.0 | 30.0"
  expect shown(other, "#log tbody strong") == "11.0 | 14.0 | 10.0"
}

test "an old reading can be reached on the log's second page" {
  tab = open_tab("/")
  tab.click("Peek at an example soak")
  tab.click(css("#log nav button", text: "2"))
  correct_reading(tab, "Wed, Feb 24, 7:00 PM", "12")
  expect shown(tab, "#warmth") == "54.7 of 100 degree-days"
}

test "a reading from the hour that the clocks repeat keeps its time when it's corrected" {
  tab = open_blank_tab()
  tab.set_time_zone("America/New_York")
  tab.visit("/")

  // In New York, this is the second 1:30 AM of that day.
  taken = "2026-11-01T06:30"
  store(tab, save_of(Shed("Batch 1", Batch { soak: soak_from(taken, 1.0) })))
  go(tab, "Soak")
  correct_reading(tab, "Sun, Nov 1, 1:30 AM", "2")
  expect saved_shed(tab).under_way[0].batch.soak == soak_from(taken, 2.0)
}

test "a removed reading can't be brought back into a new batch" {
  tab = soak_with("14")
  tab.click("Correct Mon, Mar 1, 9:00 PM")
  tab.click("Remove")
  add_batch(tab, "Sticky")
  start(tab, "10")
  expect listed(tab) == "Batch 1 21.0 of 100 | Sticky 0.0 of 100"
  tab.click("Undo")
  expect listed(tab) == "Batch 1 23.0 of 100 | Sticky 0.0 of 100"
  expect shown(tab, "#log tbody strong") == "10.0"
}

test "a dialog that was left open can't bring back a typo that another tab has corrected" {
  tab = soak_with("41")
  other = open_tab("/")
  for it in [tab, other] { it.click("Correct Mon, Mar 1, 9:00 PM") }
  correct_to(other, "14")
  tab.click(each("Save correction", "Remove"))
  expect shown(tab, "#log tbody strong") == "11.0 | 14.0 | 10.0"
  expect tab.is_visible("That reading has been changed in another tab. Check it in the log.")
  expect not tab.is_visible("Undo")
}

test "a yes to replacing one reading can't replace another" {
  tab = start_soak("41")
  other = open_tab("/")
  add_reading(tab, "30")
  add_reading(other, "14")
  for it in [other, tab] { it.click("Replace it") }
  expect shown(tab, ".thermometer") == "14.0 °C"
  expect tab.value("Water temperature in °C").starts_with("30")
}
