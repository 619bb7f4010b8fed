import random
import test_tabs { BrowserTab, css, open_blank_tab, open_tab, wait }
import ../helpers {
  add_reading, choose, come_back, correct_reading, count, drained_batch, go, set_sowing_day,
  set_target, shown, start_both, start_soak,
}
import ../saves { saved_shed }

with test_tabs

test "the expected finish shifts beside the sowing day" {
  tab = start_soak("10")
  expect shown(tab, "#plan h3") == "About 10 days of soaking to go"
  expect shown(tab, ".soaked") == "Soaked Thu, Mar 11 9:00 AM"
  expect shown(tab, ".sprouted") == "Sprouted Fri, Mar 12 9:00 PM"
  set_sowing_day(tab, "2027-03-12")
  expect shown(tab, ".verdict.late")
    == "Ready after noon on your sowing day. Water at 10.4 °C would catch up."

  // A day at 10 and half a day at 20 leave 80 to gather, at 15 a day.
  tab.click("+1 day")
  add_reading(tab, "20")
  expect shown(tab, "#plan header .hint") == "Lately the water averages 15.0 °C"
  expect shown(tab, ".soaked") == "Soaked Mon, Mar 8 5:00 AM"
  expect shown(tab, ".verdict.on_time") == "Ready 3 days before your sowing day."
}

test "a late batch is told what would catch up, unless that would harm the seed" {
  tab = start_soak("10")

  // To sow at noon, the soak has to end in 7 days and 15 hours.
  set_sowing_day(tab, "2027-03-10")
  expect shown(tab, ".verdict.late")
    == "Ready 2 days after your sowing day. Water at 13.2 °C would catch up."
  set_sowing_day(tab, "2027-03-05")
  expect shown(tab, ".verdict.late") == "Ready 7 days after your sowing day. Plan to sow later."
  set_sowing_day(tab, "")
  expect shown(tab, ".verdict.unknown").starts_with("Pick your sowing day")
}

test "before the soak, the sowing day says when to start, in her own time zone" {
  tab = open_blank_tab()
  tab.set_time_zone("Asia/Tokyo")
  tab.visit("/")
  go(tab, "Soak")
  set_sowing_day(tab, "2027-03-20")
  expect shown(tab, "#now") == "Mon, Mar 1, 6:00 PM"
  expect shown(tab, ".verdict.on_time")
    == "In 12.0 °C water, start soaking by Wed, Mar 10, 4:00 PM."
  set_sowing_day(tab, "2027-03-11")
  expect shown(tab, ".verdict.late")
    == "In 12.0 °C water, the seed wouldn't be ready by noon that day."
}

test "freezing water has no finish, whatever the sowing day" {
  tab = start_soak("0")
  set_sowing_day(tab, each("1000-01-01", "9999-12-31"))
  expect shown(tab, "#plan h3") == "No finish in sight"
  expect shown(tab, ".verdict.late") == "The seed won't be ready until it gets more warmth."
}

test "a half-typed year isn't taken for the sowing day" {
  tab = start_soak("10")
  set_sowing_day(tab, "0002-03-20")
  expect shown(tab, ".sowing strong") == "Pick a day"
}

test "the plan doesn't call the seed ready while the count says to wait" {
  tab = drained_batch()
  set_sowing_day(tab, "2027-03-14")
  for skip in ["+1 day", "+12 h"] { tab.click(skip) }
  go(tab, "Count")
  count(tab, "20")
  go(tab, "Sprout")
  expect shown(tab, ".sprouted") == "Sprouted Sat, Mar 13 9:00 AM"
  expect shown(tab, ".verdict.on_time") == "Ready 1 day before your sowing day."

  // These are when the next count falls due, and the morning and evening of the sowing day.
  for skip in ["+12 h", "+1 day", "+12 h"] {
    tab.click(skip)
    expect shown(tab, ".verdict.unknown")
      == "Your last count fell short. Count again to see whether the seed is ready."
    expect shown(tab, ".sprouted") == "Sprouted – not known yet"
    expect shown(tab, "#sprout-timer") == "Time to count!"
  }

  for skip in ["+12 h", "+1 day", "+1 day"] {
    tab.click(skip)
    expect shown(tab, ".verdict.late")
      == "Your sowing day has passed, and your last count fell short. Count again before you sow."
  }

  expect shown(tab, "#now") == "Wed, Mar 17, 9:00 AM"
  go(tab, "Count")
  expect shown(tab, "#advice .figure") == "Wait a little"
  count(tab, "85")
  go(tab, "Sprout")
  expect shown(tab, ".verdict.late") == "Ready 3 days after your sowing day. Plan to sow later."
}

test "the plan doesn't call the seed ready before she has counted it" {
  tab = drained_batch()
  set_sowing_day(tab, "2027-03-14")
  tab.click("+1 day")
  expect shown(tab, ".sprouted") == "Sprouted Fri, Mar 12 9:00 PM"

  // These are when the count falls due, and the evenings before and of the sowing day.
  for skip in ["+12 h", "+1 day", "+1 day"] {
    tab.click(skip)
    expect shown(tab, ".sprouted") == "Sprouted – not known yet"
    expect shown(tab, ".verdict.unknown") == "Count a sample to see whether the seed is ready."
  }

  tab.click("+12 h")
  expect shown(tab, ".verdict.late") == "Your sowing day has passed. Count a sample before you sow."
}

test "the sowing day has her own midnights and noon, even when the clocks go forward" {
  // At 10 °C it takes 11.5 days. New York's March 14 has only 23 hours.
  (start, sprouted, advice) = each(
    ("2027-03-02T11:59", "Sat, Mar 13 11:59 PM", "Ready 1 day before your sowing day."),
    ("2027-03-02T12:00", "Sun, Mar 14 12:00 AM", "Ready right on your sowing day."),
    ("2027-03-02T23:00", "Sun, Mar 14 12:00 PM", "Ready right on your sowing day."),
    ("2027-03-02T23:01", "Sun, Mar 14 12:01 PM", "Ready after noon on your sowing day."),
    ("2027-03-03T10:59", "Sun, Mar 14 11:59 PM", "Ready after noon on your sowing day."),
    ("2027-03-03T11:00", "Mon, Mar 15 12:00 AM", "Ready 1 day after your sowing day."),
  )
  tab = open_blank_tab()
  tab.set_time_zone("America/New_York")
  tab.visit("/")
  for _ in 0..3 { tab.click("+1 day") }
  go(tab, "Soak")
  set_sowing_day(tab, "2027-03-14")
  tab.type("Water temperature in °C", "10")
  tab.click("Earlier…")
  tab.type("Date and time", start)
  tab.click("Start the soak")
  expect shown(tab, ".sprouted") == "Sprouted {sprouted}"
  expect shown(tab, ".verdict").starts_with(advice)
}

test "seed has to be expected by noon on the sowing day, but a good count can come at any hour" {
  var tab = start_soak("10")
  set_sowing_day(tab, "2027-03-12")
  expect shown(tab, ".sprouted") == "Sprouted Fri, Mar 12 9:00 PM"
  expect shown(tab, ".verdict.late")
    == "Ready after noon on your sowing day. Water at 10.4 °C would catch up."
  set_target(tab, "sprout_hours", "27")
  expect shown(tab, ".sprouted") == "Sprouted Fri, Mar 12 12:00 PM"
  expect shown(tab, ".verdict.on_time") == "Ready right on your sowing day."
  set_target(tab, "sprout_hours", "36")
  tab = come_back(tab, 240h)
  tab.click("I've drained the tub")
  expect shown(tab, ".verdict.late") == "Ready after noon on your sowing day. Plan to sow later."
  tab = come_back(tab, 30h)
  go(tab, "Count")
  count(tab, "85")
  go(tab, "Sprout")
  expect shown(tab, ".sprouted") == "Sprouted Fri, Mar 12 3:00 PM"
  expect shown(tab, ".verdict.on_time") == "Ready right on your sowing day."
}

test "water that's already warm enough to catch up is to be kept so, and not warmed" {
  var tab = start_soak("6")
  set_sowing_day(tab, "2027-03-10")
  tab = come_back(tab, 12h)
  expect shown(tab, ".verdict").ends_with("your sowing day. Water at 13.7 °C would catch up.")
  keep = "Your water is warm enough now. Keep it at 13.7 °C or more to catch up."
  add_reading(tab, "20")
  expect shown(tab, ".verdict.late") == "Ready after noon on your sowing day. {keep}"
  for (celsius, advice) in [
    ("13.7", "Ready 2 days after your sowing day. {keep}"),
    ("13.6", "Ready 3 days after your sowing day. Water at 13.7 °C would catch up."),
  ] {
    correct_reading(tab, "Mon, Mar 1, 9:00 PM", celsius)
    expect shown(tab, ".verdict.late") == advice
  }
}

test "the warmest water that's suggested is 35 °C" {
  tab = start_soak("10")
  set_target(tab, "degree_days", "105")
  set_target(tab, "sprout_hours", "27")
  set_sowing_day(tab, "2027-03-05")
  late = "Ready 8 days after your sowing day."
  expect shown(tab, ".verdict") == "{late} Water at 35.0 °C would catch up."
  set_target(tab, "degree_days", "106")
  expect shown(tab, ".verdict") == "{late} Plan to sow later."
}

fn planned_for_april_20() -> BrowserTab {
  tab = start_soak("10")
  set_sowing_day(tab, "2027-04-20")
  leave_field(tab)
  tab
}

fn leave_field(tab: BrowserTab) { tab.click(css("#plan h3")) }

fn type_over(tab: BrowserTab, keys: Str) {
  tab.focus("Sowing day")
  for key in keys.words() { tab.press(key) }
}

const unchanged = "That isn't a real date in full, so your sowing day wasn't changed."

test "an impossible sowing day keeps the one that she had, and a real one is taken" {
  set_time_limit(2m)
  tab = planned_for_april_20()
  type_over(tab, "0 4 3 1")
  leave_field(tab)
  plan = "Tue, Apr 20 | Ready 39 days before your sowing day."
  expect shown(tab, ".sowing strong, .verdict") == plan and tab.is_visible(unchanged)
  tab.reload()
  expect shown(tab, ".sowing strong, .verdict") == plan
  type_over(tab, "0 4 3 0")
  leave_field(tab)
  expect shown(tab, ".sowing strong, .verdict")
    == "Fri, Apr 30 | Ready 49 days before your sowing day."
  expect not tab.is_visible(unchanged)
}

// What she does to the month, the day or the year.
type Retyping = leave | erase | type_in(Text)

fn Retyping.keys(self) -> Text {
  match self {
    :leave => "right"
    :erase => "backspace right"
    // Two digits move on by themselves.
    :type_in(digits) => digits.chars.map(it => "{it}").join(" ")
      + if digits.size == 1 { " right" } else { "" }
  }
}

fn Retyping.over(self, was: Int?) -> Int? {
  match self {
    :leave => was
    :erase => none
    :type_in(digits) => digits.to_int()
  }
}

fn saved_day(tab: BrowserTab) -> Date? { saved_shed(tab).under_way[0].batch.sowing_day }

fn any_retyping(edit rng: random.Rng, numbers: [Text]) -> Retyping {
  match rng.below(6) {
    0 => :erase
    1 => :leave
    else => :type_in(numbers[rng.below(numbers.size)])
  }
}

test "whatever she types over it, the sowing day is only ever one that she left in the field" {
  set_time_limit(3m)
  var rng = random.new(each(0..3)), chosen = Date.parse("2027-04-20")
  tab = planned_for_april_20()
  for turn in 0..12 {
    // Random parts would seldom empty the whole field.
    (month, day, year) = if turn == 6 {
      (Retyping.erase, Retyping.erase, Retyping.erase)
    } else {
      (
        any_retyping(edit rng, ["0", "02", "04", "12"]),
        any_retyping(edit rng, ["3", "15", "29", "31"]),
        any_retyping(edit rng, ["27", "2027", "2028"]),
      )
    }

    type_over(tab, "left left")
    for key in "{month.keys()} {day.keys()} {year.keys()}".words() {
      tab.press(key)
      expect saved_day(tab) == chosen
    }

    leave_field(tab)
    parts = [
      year.over(chosen.map(it => it.year)),
      month.over(chosen.map(it => it.month)),
      day.over(chosen.map(it => it.day)),
    ]
    typed = Date.parse(parts.map(part => (part else 0).zero_pad(2)).join("-"))
    is_taken = typed is not none or parts.all(part => part is none)
    if is_taken { chosen = typed }
    expect saved_day(tab) == chosen
      and tab.value("Sowing day") == (chosen.map(it => "{it}") else "")
    expect shown(tab, ".toast, #notices") == if is_taken { "" } else { "{unchanged} ×" }
    wait(1m)
  }
}

test "half a date in an empty field isn't left there, and she's told" {
  tab = start_soak("10")
  type_over(tab, "0 4")
  if each(true, false) { tab.press("enter") }
  leave_field(tab)
  expect shown(tab, ".toast, #notices") == "{unchanged} ×" and saved_day(tab) is none
  wait(1m)
  tab.focus("Sowing day")
  leave_field(tab)
  expect shown(tab, ".toast, #notices") == ""
}

test "a day from the calendar is taken at once, even after she has begun to type" {
  set_time_limit(2m)
  tab = planned_for_april_20()
  type_over(tab, "0 4 3")
  expect shown(tab, ".sowing strong") == "Tue, Apr 20"

  // A test can't click in the calendar, so this stands for that.
  tab.fire_event("Sowing day", "change")
  expect shown(tab, ".sowing strong") == "Sat, Apr 3"
  for key in ["space", "right", "enter"] {
    tab.press(key)
    wait(1s)
  }

  expect shown(tab, ".sowing strong") == "Sun, Apr 4" and tab.is_focused("Sowing day")
}

test "leaving the field untouched doesn't undo another tab's sowing day" {
  tab = planned_for_april_20()
  tab.focus("Sowing day")
  other = open_tab("/")
  set_sowing_day(other, "2027-04-25")
  leave_field(tab)
  expect tab.value("Sowing day") == "2027-04-25" and saved_day(tab) == Date.parse("2027-04-25")
}

test "a day that's typed goes to its own batch, when she leaves it for another or for practice" {
  tab = start_both("10", "10")
  tab.type("Sowing day", "2027-04-20")
  choose(tab, "Main")
  expect tab.value("Sowing day") == "" and saved_day(tab) is none
  tab.type("Sowing day", "2027-04-25")
  tab.click("+1 h")
  expect saved_day(tab) == Date.parse("2027-04-25")
  choose(tab, "Sticky")
  expect shown(tab, ".sowing strong") == "Tue, Apr 20"
}

test "the click that leaves the field still lands, though the advice gets longer" {
  set_time_limit(2m)
  tab = come_back(start_soak("6"), 12h)
  tab.resize(900, 900)
  add_reading(tab, "20")
  height = tab.bounding_box(css(".verdict")).height
  tab.type("Sowing day", "2027-03-10")
  tab.click("I changed the water")
  expect tab.bounding_box(css(".verdict")).height > height and tab.is_visible("Undo")
}

test "a day that's typed is taken when she leaves it for another step" {
  set_time_limit(2m)
  tab = planned_for_april_20()
  type_over(tab, "0 5 1 1")
  go(tab, "Rinse")
  expect shown(tab, "h2") == "Rinse the good seed"
  go(tab, "Soak")
  expect shown(tab, ".sowing strong, .verdict")
    == "Tue, May 11 | Ready 60 days before your sowing day."
}
