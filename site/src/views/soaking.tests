import test_tabs { css, open_tab, wait }
import ../helpers {
  add_earlier, add_reading, come_back, go, practice_and_leave, shown, start_soak, steps_marked,
}

with test_tabs

test "the timer runs by the water's warmth, with the page open or closed" {
  var tab = start_soak("12")
  wait(2h)
  expect shown(tab, "#warmth") == "1.0 of 100 degree-days"
  expect shown(tab, "#take-reading h3") == "Next reading in 10 h"
  add_reading(tab, "18.5")
  expect shown(tab, "#warmth") == "1.0 of 100 degree-days"
  expect shown(tab, "#pace").starts_with("At 18.5 °C, each day adds 18.5 degree-days. That's quick")
  tab = come_back(tab, 48h)
  expect shown(tab, "#warmth") == "38.0 of 100 degree-days"
  expect shown(tab, "#take-reading h3") == "Time for a reading"
  expect shown(tab, "#take-reading .hint") == "Last: 18.5 °C on Mon, Mar 1, 11:00 AM"
}

test "a temperature that can't be right starts nothing" {
  tab = start_soak(each("", "warm", "-1", "120"))
  expect shown(tab, "#pace") == "The timer starts when the seed goes in."
}

test "a soak can have started earlier, but not in the future" {
  tab = open_tab("/")
  go(tab, "Soak")
  tab.type("Water temperature in °C", "10")
  tab.click("Earlier…")
  tab.type("Date and time", "2027-03-01T09:01")
  tab.click("Start the soak")
  expect shown(tab, ".problem").contains("can't be in the future")
  tab.type("Date and time", "2027-02-26T21:00")
  tab.click("Start the soak")
  expect shown(tab, "#warmth") == "25.0 of 100 degree-days"
}

test "a forgotten reading counts from when it was taken" {
  tab = come_back(start_soak("10"), 24h)
  add_earlier(tab, "14", "2027-03-01T08:00")
  expect shown(tab, ".problem") == "That's before the seed went in the water."
  tab.type("Date and time", "2027-03-01T21:00")
  tab.click("Add reading")
  expect shown(tab, "#warmth") == "12.0 of 100 degree-days"
  expect tab.value("Water temperature in °C") == "" and tab.is_visible("Earlier…")
  expect tab.count(css(".problem")) == 0
}

test "a forgotten reading can be added after draining, which keeps its time" {
  var tab = come_back(start_soak("20"), 120h)
  tab.click("I've drained the tub")
  tab = come_back(tab, 1h)
  go(tab, "Soak")
  for (celsius, taken, warmth, sprouted, locked) in [
    ("22", "2027-03-05T09:00", "102.0", "Sun, Mar 7 9:00 PM", ""),
    ("10", "2027-03-05T21:00", "96.0", "– not known yet", "Sprout | Count"),
    ("30", "2027-03-06T09:30", "96.0", "– not known yet", "Sprout | Count"),
  ] {
    add_earlier(tab, celsius, taken)
    expect shown(tab, "#warmth .figure") == warmth and steps_marked(tab, "Locked") == locked
    expect shown(tab, ".sprouted") == "Sprouted {sprouted}"
    expect tab.is_checked("I've drained the tub")
    expect shown(tab, "#dry-spells li") == "Drained Sat, Mar 6, 9:00 AM"
  }

  expect shown(tab, "#log tbody strong") == "30.0 | 10.0 | 22.0 | 20.0"
}

test "the page doesn't call for readings while the seed is drained" {
  tab = come_back(start_soak("10"), 24h)
  expect shown(tab, "#take-reading.calling h3") == "Time for a reading"
  tab.click("I've drained the tub")
  expect shown(tab, "#take-reading:not(.calling) h3") == "Forgot a reading?"
}

test "a second reading in the same minute replaces the first only if she agrees" {
  tab = start_soak("10")
  add_reading(tab, "14")
  tab.click("Cancel")
  expect shown(tab, "#pace").starts_with("At 10.0 °C")
  tab.click("Add reading")
  tab.click("Replace it")
  expect shown(tab, "#pace").starts_with("At 14.0 °C")
}

test "she's warned about soaking seed that's still salty" {
  tab = open_tab("/")
  tab.click("Stir in the seed")
  go(tab, "Soak")
  expect shown(tab, ".problem").contains("Wash off the salt")
}

test "a question about a practice reading can't replace a real one" {
  tab = start_soak("10")
  tab.click("+1 h")
  add_earlier(tab, "30", "2027-03-01T09:00")
  expect tab.screen().contains("[Back to real time, disabled]")
  other = practice_and_leave()
  tab.click("Replace it")
  expect shown(tab, ".thermometer") == "30.0 °C" and shown(other, ".thermometer") == "10.0 °C"
}
