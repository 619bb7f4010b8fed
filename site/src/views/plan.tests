import test_tabs { open_blank_tab, open_tab }
import ../helpers { add_reading, go, shown, start_soak }

with test_tabs

test "the expected finish shifts beside the sowing day" {
  tab = start_soak("10")
  expect shown(tab, "#plan h3") == "About 10 days of soaking to go"
  expect shown(tab, ".soaked") == "Soaked Thu, Mar 11 9:00 AM"
  expect shown(tab, ".sprouted") == "Sprouted Fri, Mar 12 9:00 PM"
  tab.type("Sowing day", "2027-03-12")
  tab.press("enter")
  expect shown(tab, ".verdict") == "Ready right on your sowing day."

  // A day at 10 and half a day at 20 leave 80 to gather, at 15 a day.
  tab.click("+1 day")
  add_reading(tab, "20")
  expect shown(tab, "#plan header .hint") == "Lately the water averages 15.0 °C"
  expect shown(tab, ".soaked") == "Soaked Mon, Mar 8 5:00 AM"
  expect shown(tab, ".verdict") == "Ready 3 days before your sowing day."
}

test "a late batch is told what would catch up, unless that would harm the seed" {
  tab = start_soak("10")

  // To sow at noon, the soak has to end in 7 days and 15 hours.
  tab.type("Sowing day", "2027-03-10")
  tab.press("enter")
  expect shown(tab, ".verdict")
    == "Ready 2 days after your sowing day. Water at 13.2 °C would catch up."
  tab.type("Sowing day", "2027-03-05")
  tab.press("enter")
  expect shown(tab, ".verdict") == "Ready 7 days after your sowing day. Plan to sow later."
  tab.type("Sowing day", "")
  tab.press("enter")
  expect shown(tab, ".verdict").starts_with("Pick your sowing day")
}

test "before the soak, the sowing day says when to start, in her own time zone" {
  tab = open_blank_tab()
  tab.set_time_zone("Asia/Tokyo")
  tab.visit("/")
  go(tab, "Soak")
  tab.type("Sowing day", "2027-03-20")
  tab.press("enter")
  expect shown(tab, "#now") == "Mon, Mar 1, 6:00 PM"
  expect shown(tab, ".verdict") == "In 12.0 °C water, start soaking by Wed, Mar 10, 4:00 PM."
  tab.type("Sowing day", "2027-03-11")
  tab.press("enter")
  expect shown(tab, ".verdict") == "In 12.0 °C water, the seed wouldn't be ready by noon that day."
}

test "freezing water has no finish, whatever the sowing day" {
  tab = start_soak("0")
  tab.type("Sowing day", each("1000-01-01", "9999-12-31"))
  tab.press("enter")
  expect shown(tab, "#plan h3") == "No finish in sight"
  expect shown(tab, ".verdict") == "The seed won't be ready until it gets more warmth."
}

test "a half-typed year isn't taken for the sowing day" {
  tab = start_soak("10")
  tab.type("Sowing day", "0002-03-20")
  tab.press("enter")
  expect shown(tab, ".sowing strong") == "Pick a day"
}
