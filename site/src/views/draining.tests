import test_tabs { BrowserTab }
import ../helpers { come_back, correct_reading, go, shown, start_soak, steps_marked }

with test_tabs

// What the closed step says of the warmth, and then of the draining.
fn conditions(tab: BrowserTab) -> Text {
  go(tab, "Sprout")
  answers = shown(tab, ".condition .badge")
  go(tab, "Soak")
  answers
}

test "sprouting opens with both the warmth and the tick, and closes without the tick" {
  tab = start_soak("10")
  expect conditions(tab) == "Not yet | Not yet"
  tab.click("To the target")
  expect conditions(tab) == "Yes | Not yet"
  expect shown(tab, "#plan h3") == "Warmth target reached!"
  expect shown(tab, "#drain-advice").starts_with("The seed has had its warmth.")
  tab.click("I've drained the tub")
  expect conditions(tab) == "" and steps_marked(tab, "Locked") == ""
  expect tab.is_visible("On to sprouting") and not tab.is_visible("I changed the water")
  tab.click("I've drained the tub")
  expect steps_marked(tab, "Locked") == "Sprout | Count" and not tab.is_visible("On to sprouting")
}

test "seed that's drained a minute early stays short, however long it waits" {
  tab = come_back(start_soak("10"), 240h - 1m)
  tab.click("I've drained the tub")
  tab.click("+1 day")
  expect shown(tab, "#warmth") == "99.9 of 100 degree-days"
  expect conditions(tab) == "Not yet | Yes"
  expect shown(tab, "#drain-advice").starts_with("It's short of its warmth.")
}

test "unticking later asks whether the time in between should count" {
  (answer, warmth) =
    each(("Cancel", "10.0"), ("No, it stayed in", "25.0"), ("Yes, it's back in now", "15.0"))
  tab = start_soak("10")
  for step in [
    "+1 day",
    "I've drained the tub",
    "+1 day",
    "I've drained the tub",
    answer,
    "+12 h",
  ] {
    tab.click(step)
  }

  expect shown(tab, "#warmth") == "{warmth} of 100 degree-days"
  expect tab.is_checked("I've drained the tub") == (answer == "Cancel")
}

test "a correction after draining closes sprouting, and another opens it again" {
  tab = start_soak("10")
  tab.click("To the target")
  tab.click("I've drained the tub")
  for (celsius, locked) in [("9.9", "Sprout | Count"), ("10", "")] {
    correct_reading(tab, "Mon, Mar 1, 9:00 AM", celsius)
    expect steps_marked(tab, "Locked") == locked
  }
}

test "a tick that's taken back at once costs no warmth, and isn't fresh water" {
  tab = start_soak("10")
  for step in ["+12 h", "I've drained the tub", "I've drained the tub", "+12 h"] { tab.click(step) }
  expect shown(tab, "#warmth") == "10.0 of 100 degree-days"
  expect shown(tab, "#fresh-water h3") == "Time for fresh water!"
}
