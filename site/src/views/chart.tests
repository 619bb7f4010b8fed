import test_tabs { css }
import ../helpers { add_reading, set_sowing_day, shown, start_soak }

with test_tabs

test "the graph draws the warmth, the forecast and the sowing day to scale" {
  tab = start_soak("5")
  tab.click("+12 h")
  add_reading(tab, "15")
  tab.click("+12 h")
  set_sowing_day(tab, "2027-03-12")

  // It shows 12.5 days, so a day is 40 across from 44. A degree-day is 2 up from 234.
  expect tab.attribute(css("polyline"), "points") == "44,234 64,229 84,214"
  expect tab.attribute(css("#chart circle"), "cx") == "84"
  expect tab.attribute(css("#chart circle"), "cy") == "214"
  expect tab.attribute(css("path.expected"), "d") == "M84 214L444 34"
  expect tab.attribute(css("path.sprouting"), "d") == "M444 34H504"
  expect tab.attribute(css("path.sowing-flag"), "d") == "M489 234V4l22 9-22 9"
  expect shown(tab, "#chart text") == "Mar 1 | Mar 4 | Mar 7 | Mar 10 | Mar 13 | 100 | 0"
}
