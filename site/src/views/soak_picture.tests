import test_tabs { css, wait }
import ../helpers { add_reading, come_back, shown, start_soak }

with test_tabs

test "the grain swells with the degree-days, and shows how it likes the water" {
  var tab = start_soak("8")
  expect tab.name_of(css(".scene")) == "A big grain in a tub, 0% swollen and wrapped in a scarf"
  dry_width = tab.bounding_box(css(".body")).width
  tab = come_back(tab, 120h)
  add_reading(tab, "40")
  expect tab.name_of(css(".scene")) == "A big grain in a tub, 40% swollen and too hot"
  expect shown(tab, ".thermometer") == "40.0 °C" and shown(tab, ".speech") == "Phew, too hot!"
  expect tab.attribute(css(".picture progress"), "value") == "400"
  expect tab.attribute(css(".picture progress"), "max") == "1000"
  tab = come_back(tab, 48h)
  add_reading(tab, "12")
  expect tab.name_of(css(".scene")) == "A big grain in a tub, 100% swollen and beaming"
  expect shown(tab, ".speech") == "I'm full. Drain me!"
  wait(2s)
  expect tab.bounding_box(css(".body")).width > dry_width * 1.7
}

test "the grain doesn't ask to be drained until the minute of its target" {
  tab = come_back(start_soak("10"), 240h - 1m)
  expect shown(tab, ".speech") == "Fresh water, please!"
  wait(1m)
  expect shown(tab, ".speech") == "I'm full. Drain me!"
}
