import test_tabs { open_blank_tab }
import ../helpers {
  add_reading, come_back, correct_reading, count, drained_batch, go, set_sowing_day, set_target,
  shown, start_soak,
}

with test_tabs

test "the expected finish shifts beside the sowing day" {
  tab = start_soak("10")
  expect shown(tab, "#plan h3") == "About 10 days of soaking to go"
  expect shown(tab, ".soaked") == "Soaked Thu, Mar 11 9:00 AM"
  expect shown(tab, ".sprouted") == "Sprouted Fri, Mar 12 9:00 PM"
  set_sowing_day(tab, "2027-03-12")
  expect shown(tab, ".verdict.late")
    == "Ready after noon on your sowing day. Water at 10.4 °C would catch up."

  // A day at 10 and half a day at 20 leave 80 to gather, at 15 a day.
  tab.click("+1 day")
  add_reading(tab, "20")
  expect shown(tab, "#plan header .hint") == "Lately the water averages 15.0 °C"
  expect shown(tab, ".soaked") == "Soaked Mon, Mar 8 5:00 AM"
  expect shown(tab, ".verdict.on_time") == "Ready 3 days before your sowing day."
}

test "a late batch is told what would catch up, unless that would harm the seed" {
  tab = start_soak("10")

  // To sow at noon, the soak has to end in 7 days and 15 hours.
  set_sowing_day(tab, "2027-03-10")
  expect shown(tab, ".verdict.late")
    == "Ready 2 days after your sowing day. Water at 13.2 °C would catch up."
  set_sowing_day(tab, "2027-03-05")
  expect shown(tab, ".verdict.late") == "Ready 7 days after your sowing day. Plan to sow later."
  set_sowing_day(tab, "")
  expect shown(tab, ".verdict.unknown").starts_with("Pick your sowing day")
}

test "before the soak, the sowing day says when to start, in her own time zone" {
  tab = open_blank_tab()
  tab.set_time_zone("Asia/Tokyo")
  tab.visit("/")
  go(tab, "Soak")
  set_sowing_day(tab, "2027-03-20")
  expect shown(tab, "#now") == "Mon, Mar 1, 6:00 PM"
  expect shown(tab, ".verdict.on_time")
    == "In 12.0 °C water, start soaking by Wed, Mar 10, 4:00 PM."
  set_sowing_day(tab, "2027-03-11")
  expect shown(tab, ".verdict.late")
    == "In 12.0 °C water, the seed wouldn't be ready by noon that day."
}

test "freezing water has no finish, whatever the sowing day" {
  tab = start_soak("0")
  set_sowing_day(tab, each("1000-01-01", "9999-12-31"))
  expect shown(tab, "#plan h3") == "No finish in sight"
  expect shown(tab, ".verdict.late") == "The seed won't be ready until it gets more warmth."
}

test "the plan doesn't call the seed ready while the count says to wait" {
  tab = drained_batch()
  set_sowing_day(tab, "2027-03-14")
  for skip in ["+1 day", "+12 h"] { tab.click(skip) }
  go(tab, "Count")
  count(tab, "20")
  go(tab, "Sprout")
  expect shown(tab, ".sprouted") == "Sprouted Sat, Mar 13 9:00 AM"
  expect shown(tab, ".verdict.on_time") == "Ready 1 day before your sowing day."

  // These are when the next count falls due, and the morning and evening of the sowing day.
  for skip in ["+12 h", "+1 day", "+12 h"] {
    tab.click(skip)
    expect shown(tab, ".verdict.unknown")
      == "Your last count fell short. Count again to see whether the seed is ready."
    expect shown(tab, ".sprouted") == "Sprouted – not known yet"
    expect shown(tab, "#sprout-timer") == "Time to count!"
  }

  for skip in ["+12 h", "+1 day", "+1 day"] {
    tab.click(skip)
    expect shown(tab, ".verdict.late")
      == "Your sowing day has passed, and your last count fell short. Count again before you sow."
  }

  expect shown(tab, "#now") == "Wed, Mar 17, 9:00 AM"
  go(tab, "Count")
  expect shown(tab, "#advice .figure") == "Wait a little"
  count(tab, "85")
  go(tab, "Sprout")
  expect shown(tab, ".verdict.late") == "Ready 3 days after your sowing day. Plan to sow later."
}

test "the plan doesn't call the seed ready before she has counted it" {
  tab = drained_batch()
  set_sowing_day(tab, "2027-03-14")
  tab.click("+1 day")
  expect shown(tab, ".sprouted") == "Sprouted Fri, Mar 12 9:00 PM"

  // These are when the count falls due, and the evenings before and of the sowing day.
  for skip in ["+12 h", "+1 day", "+1 day"] {
    tab.click(skip)
    expect shown(tab, ".sprouted") == "Sprouted – not known yet"
    expect shown(tab, ".verdict.unknown") == "Count a sample to see whether the seed is ready."
  }

  tab.click("+12 h")
  expect shown(tab, ".verdict.late") == "Your sowing day has passed. Count a sample before you sow."
}

test "the sowing day has her own midnights and noon, even when the clocks go forward" {
  // At 10 °C it takes 11.5 days. New York's March 14 has only 23 hours.
  (start, sprouted, advice) = each(
    ("2027-03-02T11:59", "Sat, Mar 13 11:59 PM", "Ready 1 day before your sowing day."),
    ("2027-03-02T12:00", "Sun, Mar 14 12:00 AM", "Ready right on your sowing day."),
    ("2027-03-02T23:00", "Sun, Mar 14 12:00 PM", "Ready right on your sowing day."),
    ("2027-03-02T23:01", "Sun, Mar 14 12:01 PM", "Ready after noon on your sowing day."),
    ("2027-03-03T10:59", "Sun, Mar 14 11:59 PM", "Ready after noon on your sowing day."),
    ("2027-03-03T11:00", "Mon, Mar 15 12:00 AM", "Ready 1 day after your sowing day."),
  )
  tab = open_blank_tab()
  tab.set_time_zone("America/New_York")
  tab.visit("/")
  for _ in 0..3 { tab.click("+1 day") }
  go(tab, "Soak")
  set_sowing_day(tab, "2027-03-14")
  tab.type("Water temperature in °C", "10")
  tab.click("Earlier…")
  tab.type("Date and time", start)
  tab.click("Start the soak")
  expect shown(tab, ".sprouted") == "Sprouted {sprouted}"
  expect shown(tab, ".verdict").starts_with(advice)
}

test "seed has to be expected by noon on the sowing day, but a good count can come at any hour" {
  var tab = start_soak("10")
  set_sowing_day(tab, "2027-03-12")
  expect shown(tab, ".sprouted") == "Sprouted Fri, Mar 12 9:00 PM"
  expect shown(tab, ".verdict.late")
    == "Ready after noon on your sowing day. Water at 10.4 °C would catch up."
  set_target(tab, "sprout_hours", "27")
  expect shown(tab, ".sprouted") == "Sprouted Fri, Mar 12 12:00 PM"
  expect shown(tab, ".verdict.on_time") == "Ready right on your sowing day."
  set_target(tab, "sprout_hours", "36")
  tab = come_back(tab, 240h)
  tab.click("I've drained the tub")
  expect shown(tab, ".verdict.late") == "Ready after noon on your sowing day. Plan to sow later."
  tab = come_back(tab, 30h)
  go(tab, "Count")
  count(tab, "85")
  go(tab, "Sprout")
  expect shown(tab, ".sprouted") == "Sprouted Fri, Mar 12 3:00 PM"
  expect shown(tab, ".verdict.on_time") == "Ready right on your sowing day."
}

test "water that's already warm enough to catch up is to be kept so, and not warmed" {
  var tab = start_soak("6")
  set_sowing_day(tab, "2027-03-10")
  tab = come_back(tab, 12h)
  expect shown(tab, ".verdict").ends_with("your sowing day. Water at 13.7 °C would catch up.")
  keep = "Your water is warm enough now. Keep it at 13.7 °C or more to catch up."
  add_reading(tab, "20")
  expect shown(tab, ".verdict.late") == "Ready after noon on your sowing day. {keep}"
  for (celsius, advice) in [
    ("13.7", "Ready 2 days after your sowing day. {keep}"),
    ("13.6", "Ready 3 days after your sowing day. Water at 13.7 °C would catch up."),
  ] {
    correct_reading(tab, "Mon, Mar 1, 9:00 PM", celsius)
    expect shown(tab, ".verdict.late") == advice
  }
}

test "the warmest water that's suggested is 35 °C" {
  tab = start_soak("10")
  set_target(tab, "degree_days", "105")
  set_target(tab, "sprout_hours", "27")
  set_sowing_day(tab, "2027-03-05")
  late = "Ready 8 days after your sowing day."
  expect shown(tab, ".verdict") == "{late} Water at 35.0 °C would catch up."
  set_target(tab, "degree_days", "106")
  expect shown(tab, ".verdict") == "{late} Plan to sow later."
}
