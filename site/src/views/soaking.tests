import test_tabs { css, open_tab, wait }
import ../helpers { add_reading, come_back, go, shown, start_soak }

with test_tabs

test "the timer runs by the water's warmth, with the page open or closed" {
  var tab = start_soak("12")
  wait(2h)
  expect shown(tab, "#warmth") == "1.0 of 100 degree-days"
  expect shown(tab, "#take-reading h3") == "Next reading in 10 h"
  add_reading(tab, "18.5")
  expect shown(tab, "#warmth") == "1.0 of 100 degree-days"
  expect shown(tab, "#pace").starts_with("At 18.5 °C, each day adds 18.5 degree-days. That's quick")
  tab = come_back(tab, 48h)
  expect shown(tab, "#warmth") == "38.0 of 100 degree-days"
  expect shown(tab, "#take-reading h3") == "Time for a reading"
  expect shown(tab, "#take-reading .hint") == "Last: 18.5 °C on Mon, Mar 1, 11:00 AM"
}

test "a temperature that can't be right starts nothing" {
  tab = start_soak(each("", "warm", "-1", "120"))
  expect shown(tab, "#pace") == "The timer starts when the seed goes in."
}

test "a soak can have started earlier, but not in the future" {
  tab = open_tab("/")
  go(tab, "Soak")
  tab.type("Water temperature in °C", "10")
  tab.click("Earlier…")
  tab.type("Date and time", "2027-03-01T09:01")
  tab.click("Start the soak")
  expect shown(tab, ".problem").contains("can't be in the future")
  tab.type("Date and time", "2027-02-26T21:00")
  tab.click("Start the soak")
  expect shown(tab, "#warmth") == "25.0 of 100 degree-days"
}

test "a forgotten reading counts from when it was taken" {
  tab = come_back(start_soak("10"), 24h)
  tab.click("Earlier…")
  tab.type("Date and time", "2027-03-01T08:00")
  add_reading(tab, "14")
  expect shown(tab, ".problem") == "That's before the seed went in the water."
  tab.type("Date and time", "2027-03-01T21:00")
  tab.click("Add reading")
  expect shown(tab, "#warmth") == "12.0 of 100 degree-days"
  expect tab.value("Water temperature in °C") == "" and tab.is_visible("Earlier…")
  expect tab.count(css(".problem")) == 0
}

test "a second reading in the same minute replaces the first only if she agrees" {
  tab = start_soak("10")
  add_reading(tab, "14")
  tab.click("Cancel")
  expect shown(tab, "#pace").starts_with("At 10.0 °C")
  tab.click("Add reading")
  tab.click("Replace it")
  expect shown(tab, "#pace").starts_with("At 14.0 °C")
}

test "she's warned about soaking seed that's still salty" {
  tab = open_tab("/")
  tab.click("Stir in the seed")
  go(tab, "Soak")
  expect shown(tab, ".problem").contains("Wash off the salt")
}

test "a question about a practice reading can't replace a real one" {
  tab = start_soak("10")
  tab.click("+1 h")
  tab.click("Earlier…")
  tab.type("Date and time", "2027-03-01T09:00")
  add_reading(tab, "30")
  open_tab("/").click("Back to real time")
  if tab.is_visible("Replace it") { tab.click("Replace it") }
  expect shown(tab, ".thermometer") == "10.0 °C"
}
