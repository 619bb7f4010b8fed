import test_tabs { css }
import ../helpers { come_back, count, drained_batch, go, really_drained_batch, shown }

with test_tabs

test "the sprout grows from the draining until it's time to count" {
  var tab = really_drained_batch()
  tab.click("On to sprouting")
  expect shown(tab, "#sprout-timer") == "1 day 12 h until you count"
  tab = come_back(tab, 24h)
  expect shown(tab, "#sprout-timer") == "12 h until you count"
  expect tab.name_of(css(".scene")).ends_with("66% grown")
  expect shown(tab, ".sprouted") == "Sprouted Fri, Mar 12 9:00 PM"
  tab.click("+12 h")
  expect shown(tab, "#sprout-timer") == "Time to count!"
  expect shown(tab, ".sprouted") == "Sprouted – not known yet"
}

test "a count that falls short puts the finish back, and a good one settles it" {
  (sprouted, finish) = each(("50", "Sat, Mar 13 9:00 PM"), ("90", "Sat, Mar 13 9:00 AM"))
  tab = drained_batch()
  for _ in 0..2 { tab.click("+1 day") }
  go(tab, "Count")
  count(tab, sprouted)
  go(tab, "Sprout")
  expect shown(tab, ".sprouted") == "Sprouted {finish}"
}
