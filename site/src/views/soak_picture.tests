import test_tabs { css, wait }
import ../helpers { add_reading, come_back, shown, start_soak }
import ../rules/batch { Batch }
import ../rules/soak { DrySpell, Soak }
import ../saves { minute, open_on, soak_from }

with test_tabs

test "the grain swells with the degree-days, and shows how it likes the water" {
  var tab = start_soak("8")
  expect tab.name_of(css(".scene")) == "A big grain in a tub, 0% swollen and wrapped in a scarf"
  dry_width = tab.bounding_box(css(".body")).width
  tab = come_back(tab, 120h)
  add_reading(tab, "40")
  expect tab.name_of(css(".scene")) == "A big grain in a tub, 40% swollen and too hot"
  expect shown(tab, ".thermometer") == "40.0 °C" and shown(tab, ".speech") == "Phew, too hot!"
  expect tab.attribute(css(".picture progress"), "value") == "400"
  expect tab.attribute(css(".picture progress"), "max") == "1000"
  tab = come_back(tab, 48h)
  add_reading(tab, "12")
  expect tab.name_of(css(".scene")) == "A big grain in a tub, 100% swollen and beaming"
  expect shown(tab, ".speech") == "I'm full. Drain me!"
  wait(2s)
  expect tab.bounding_box(css(".body")).width > dry_width * 1.7
}

test "the grain doesn't ask to be drained until the minute of its target" {
  tab = come_back(start_soak("10"), 240h - 1m)
  expect shown(tab, ".speech") == "Fresh water, please!"
  wait(1m)
  expect shown(tab, ".speech") == "I'm full. Drain me!"
}

test "she's told when a wrong clock has dated part of the soak in the future" {
  (now, next_year) = ("2027-03-01T09:00", "2028-03-01T09:00")
  started = soak_from(now, 12.0)
  soak = each(
    soak_from(next_year, 12.0),
    Soak { ..started, drained_at: minute(next_year) },
    Soak { ..started, dry_spells: [DrySpell { from: minute(now), to: minute(next_year) }] },
  )
  tab = come_back(open_on(Batch { soak }), 24h)
  expect shown(tab, "#pace").starts_with("Part of this soak is dated 365 days from now")
  expect tab.count(css("#pace.problem")) == 1
}
