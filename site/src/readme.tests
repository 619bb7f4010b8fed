// This follows the example in README.md, step by step. Change the two together.
import test_tabs { css, open_tab }
import ./helpers {
  add_reading, come_back, correct_to, count, leave_practice, listed, set_sowing_day, shown,
}
import ./saves { saved_text }

with test_tabs

test "the README's example takes a batch from soaking to sowing, in the morning or the evening" {
  set_time_limit(2m)

  // The sowing day is three days after the date under "Sprouted".
  (delay, sprouted, sowing_day) =
    each((0h, "Fri, Mar 12", "2027-03-15"), (36h, "Sun, Mar 14", "2027-03-17"))
  tab = come_back(open_tab("/"), delay)

  // 1. Practice.
  tab.click("+1 h")
  expect shown(tab, ".time-bar.practice small") == "Practice, 1 h ahead"

  // 2. Float and rinse.
  for step in [
    "Mix salt water", "Stir in the seed", "Skim off the floaters", "On to rinsing",
    "Lift out the sinkers", "Rinse off the salt", "Bag it loosely", "On to soaking",
  ] {
    tab.click(step)
  }

  // 3. Start the soak.
  tab.type("Water temperature in °C", "10")
  tab.click("Start the soak")
  expect shown(tab, "#warmth") == "0.0 of 100 degree-days"
  expect shown(tab, "#plan h3") == "About 10 days of soaking to go"

  // 4. Plan the sowing.
  expect shown(tab, ".sprouted strong") == sprouted
  set_sowing_day(tab, sowing_day)
  expect shown(tab, ".verdict") == "Ready 3 days before your sowing day."

  // 5. Change the water.
  tab.click("+1 day")
  expect shown(tab, "#warmth .figure, #fresh-water h3") == "10.0 | Time for fresh water!"
  tab.click("I changed the water")
  expect shown(tab, "#warmth .figure, #fresh-water h3") == "10.0 | Fresh water in 1 day"

  // 6. Take a reading.
  add_reading(tab, "25")
  tab.click("+1 day")
  expect shown(tab, "#warmth .figure") == "35.0"

  // 7. Correct it.
  tab.click(css("#log tbody tr:first-child button"))
  correct_to(tab, "15")
  expect shown(tab, "#warmth .figure") == "25.0"

  // 8. Drain.
  tab.click("To the target")
  expect shown(tab, "#warmth .figure, .speech") == "I'm full. Drain me! | 100.0"
  for step in ["I've drained the tub", "On to sprouting"] { tab.click(step) }
  expect shown(tab, "#sprout-timer") == "1 day 12 h until you count"

  // 9. Count.
  for step in ["+1 day", "+12 h", "Count a sample"] { tab.click(step) }
  expect tab.value("Grains in the sample") == "100"
  count(tab, "85")
  expect shown(tab, "#advice").starts_with("Time to sow! 85% have sprouted.")

  // 10. Sow.
  tab.click("I've sown it")
  expect shown(tab, "#past td:is(:nth-child(1), :nth-child(3), :nth-child(4))")
    == "Batch 1 | 100.0 | 85%"

  // 11. Leave practice.
  leave_practice(tab)
  expect listed(tab) == "Batch 1 0.0 of 100" and shown(tab, "#past") == ""
  expect saved_text(tab) is none
}
