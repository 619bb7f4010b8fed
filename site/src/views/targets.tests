import test_tabs { css, open_tab }
import ../helpers { count, drained_batch, go, practice_and_leave, set_target, shown, start_soak }

with test_tabs

test "each target changes its own timer or verdict, in the middle of a batch" {
  tab = start_soak("10")
  set_target(tab, "degree_days", "60")
  set_target(tab, "water_hours", "48")
  set_target(tab, "sprout_hours", "24")
  set_target(tab, "sprouted_percent", "90")
  expect shown(tab, ".soaked") == "Soaked Sun, Mar 7 9:00 AM"
  expect shown(tab, ".sprouted") == "Sprouted Mon, Mar 8 9:00 AM"
  expect shown(tab, "#fresh-water h3") == "Fresh water in 2 days"
  tab.click("To the target")
  tab.click("I've drained the tub")
  go(tab, "Count")
  count(tab, "85")
  expect shown(tab, "#advice").contains("5 grains short")
}

test "raising the warmth target closes the step that she's on" {
  tab = drained_batch()
  go(tab, each("Sprout", "Count"))
  set_target(tab, "degree_days", "101")
  expect shown(tab, "h2") == "The soak comes first"
}

test "a target that's out of range is explained, and not saved" {
  tab = start_soak("10")
  set_target(tab, "degree_days", "0")
  expect tab.is_visible("Enter a whole number from 10 to 300.")
  tab.click("Cancel")
  expect shown(tab, "#warmth") == "0.0 of 100 degree-days"
}

test "two tabs that change different targets keep both changes" {
  tab = start_soak("10")
  tab.click("Targets")
  tab.type(css("#degree_days"), "60")
  set_target(open_tab("/"), "water_hours", "48")
  expect tab.value(css("#water_hours")) == "48" and tab.value(css("#degree_days")) == "60"
}

test "targets that were typed for a practice run can't be saved to the real batch" {
  tab = start_soak("10")
  tab.click("+1 h")
  tab.click("Targets")
  tab.type(css("#degree_days"), "10")
  expect tab.screen().contains("[Back to real time, disabled]")
  other = practice_and_leave()
  tab.click("Save targets")
  expect shown(tab, "#warmth") == "0.4 of 10 degree-days"
  expect shown(other, "#warmth") == "0.0 of 100 degree-days"
}
