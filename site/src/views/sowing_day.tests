import random
import test_tabs { BrowserTab, css, open_tab, wait }
import time { Date }
import ../helpers {
  add_reading, choose, come_back, go, set_sowing_day, shown, start_both, start_soak,
}
import ../saves { saved_shed }

with test_tabs

test "a half-typed year isn't taken for the sowing day" {
  tab = start_soak("10")
  set_sowing_day(tab, "0002-03-20")
  expect shown(tab, ".sowing strong") == "Pick a day"
}

fn planned_for_april_20() -> BrowserTab {
  tab = start_soak("10")
  set_sowing_day(tab, "2027-04-20")
  leave_field(tab)
  tab
}

fn leave_field(tab: BrowserTab) { tab.click(css("#plan h3")) }

fn type_over(tab: BrowserTab, keys: Str) {
  tab.focus("Sowing day")
  for key in keys.words() { tab.press(key) }
}

const unchanged = "That isn't a real date in full, so your sowing day wasn't changed."

test "an impossible sowing day keeps the one that she had, and a real one is taken" {
  set_time_limit(2m)
  tab = planned_for_april_20()
  type_over(tab, "0 4 3 1")
  leave_field(tab)
  plan = "Tue, Apr 20 | Ready 39 days before your sowing day."
  expect shown(tab, ".sowing strong, .verdict") == plan and tab.is_visible(unchanged)
  tab.reload()
  expect shown(tab, ".sowing strong, .verdict") == plan
  type_over(tab, "0 4 3 0")
  leave_field(tab)
  expect shown(tab, ".sowing strong, .verdict")
    == "Fri, Apr 30 | Ready 49 days before your sowing day."
  expect not tab.is_visible(unchanged)
}

// What she does to the month, the day or the year.
type Retyping = leave | erase | type_in(Text)

fn Retyping.keys(self) -> Text {
  match self {
    :leave => "right"
    :erase => "backspace right"
    // Two digits move on by themselves.
    :type_in(digits) => digits.chars.map(it => "{it}").join(" ")
      + if digits.size == 1 { " right" } else { "" }
  }
}

fn Retyping.over(self, was: Int?) -> Int? {
  match self {
    :leave => was
    :erase => none
    :type_in(digits) => digits.to_int()
  }
}

fn saved_day(tab: BrowserTab) -> Date? { saved_shed(tab).under_way[0].batch.sowing_day }

fn any_retyping(edit rng: random.Rng, numbers: [Text]) -> Retyping {
  match rng.below(6) {
    0 => :erase
    1 => :leave
    else => :type_in(numbers[rng.below(numbers.size)])
  }
}

test "whatever she types over it, the sowing day is only ever one that she left in the field" {
  set_time_limit(3m)
  var rng = random.new(each(0..3)), chosen = Date.parse("2027-04-20")
  tab = planned_for_april_20()
  for turn in 0..12 {
    // Random parts would seldom empty the whole field.
    (month, day, year) = if turn == 6 {
      (Retyping.erase, Retyping.erase, Retyping.erase)
    } else {
      (
        any_retyping(edit rng, ["0", "02", "04", "12"]),
        any_retyping(edit rng, ["3", "15", "29", "31"]),
        any_retyping(edit rng, ["27", "2027", "2028"]),
      )
    }

    type_over(tab, "left left")
    for key in "{month.keys()} {day.keys()} {year.keys()}".words() {
      tab.press(key)
      expect saved_day(tab) == chosen
    }

    leave_field(tab)
    parts = [
      year.over(chosen.map(it => it.year)),
      month.over(chosen.map(it => it.month)),
      day.over(chosen.map(it => it.day)),
    ]
    typed = Date.parse(parts.map(part => (part else 0).zero_pad(2)).join("-"))
    is_taken = typed is not none or parts.all(part => part is none)
    if is_taken { chosen = typed }
    expect saved_day(tab) == chosen
      and tab.value("Sowing day") == (chosen.map(it => "{it}") else "")
    expect shown(tab, ".toast, #notices") == if is_taken { "" } else { "{unchanged} ×" }
    wait(1m)
  }
}

test "half a date in an empty field isn't left there, and she's told" {
  tab = start_soak("10")
  type_over(tab, "0 4")
  if each(true, false) { tab.press("enter") }
  leave_field(tab)
  expect shown(tab, ".toast, #notices") == "{unchanged} ×" and saved_day(tab) is none
  wait(1m)
  tab.focus("Sowing day")
  leave_field(tab)
  expect shown(tab, ".toast, #notices") == ""
}

test "a day from the calendar is taken at once, even after she has begun to type" {
  set_time_limit(2m)
  tab = planned_for_april_20()
  type_over(tab, "0 4 3")
  expect shown(tab, ".sowing strong") == "Tue, Apr 20"

  // A test can't click in the calendar, so this stands for that.
  tab.fire_event("Sowing day", "change")
  expect shown(tab, ".sowing strong") == "Sat, Apr 3"
  for key in ["space", "right", "enter"] {
    tab.press(key)
    wait(1s)
  }

  expect shown(tab, ".sowing strong") == "Sun, Apr 4" and tab.is_focused("Sowing day")
}

test "leaving the field untouched doesn't undo another tab's sowing day" {
  tab = planned_for_april_20()
  tab.focus("Sowing day")
  other = open_tab("/")
  set_sowing_day(other, "2027-04-25")
  leave_field(tab)
  expect tab.value("Sowing day") == "2027-04-25" and saved_day(tab) == Date.parse("2027-04-25")
}

test "a day that's typed goes to its own batch, when she leaves it for another or for practice" {
  tab = start_both("10", "10")
  tab.type("Sowing day", "2027-04-20")
  choose(tab, "Main")
  expect tab.value("Sowing day") == "" and saved_day(tab) is none
  tab.type("Sowing day", "2027-04-25")
  tab.click("+1 h")
  expect saved_day(tab) == Date.parse("2027-04-25")
  choose(tab, "Sticky")
  expect shown(tab, ".sowing strong") == "Tue, Apr 20"
}

test "the click that leaves the field still lands, though the advice gets longer" {
  set_time_limit(2m)
  tab = come_back(start_soak("6"), 12h)
  tab.resize(900, 900)
  add_reading(tab, "20")
  height = tab.bounding_box(css(".verdict")).height
  tab.type("Sowing day", "2027-03-10")
  tab.click("I changed the water")
  expect tab.bounding_box(css(".verdict")).height > height and tab.is_visible("Undo")
}

test "a day that's typed is taken when she leaves it for another step" {
  set_time_limit(2m)
  tab = planned_for_april_20()
  type_over(tab, "0 5 1 1")
  go(tab, "Rinse")
  expect shown(tab, "h2") == "Rinse the good seed"
  go(tab, "Soak")
  expect shown(tab, ".sowing strong, .verdict")
    == "Tue, May 11 | Ready 60 days before your sowing day."
}
