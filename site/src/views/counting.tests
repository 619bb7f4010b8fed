import test_tabs { BrowserTab, css }
import ../helpers {
  add_reading, come_back, count, drained_batch, go, really_drained_batch, shown, start_soak,
  steps_marked,
}

with test_tabs

fn at_the_count() -> BrowserTab {
  tab = drained_batch()
  go(tab, "Count")
  tab
}

test "she waits until a sample meets the goal, and then sows" {
  var tab = really_drained_batch()
  go(tab, "Count")
  count(tab, "37", out_of: "50")
  expect shown(tab, "#advice")
    .starts_with("Wait a little 74% have sprouted, which is 3 grains short.")
  expect tab.count(css(".small-grain")) == 50 and tab.count(css(".shoot")) == 37
  tab = come_back(tab, 12h)
  count(tab, "40", out_of: "50")
  tab.reload()
  expect shown(tab, "#advice").starts_with("Time to sow! 80% have sprouted.")
  expect shown(tab, "#counts strong") == "40 of 50, or 80% | 37 of 50, or 74%"
  expect steps_marked(tab, "Done") == "Soak | Sprout | Count"
}

test "a count that can't be right isn't recorded" {
  (sprouted, grains) = each(("51", "50"), ("", "50"), ("-1", "50"), ("0", "0"))
  tab = at_the_count()
  count(tab, sprouted, out_of: grains)
  expect shown(tab, "#advice") == ""
  expect tab.is_visible("That's more sprouts than there are grains.") == (sprouted == "51")
}

test "bringing back an old count doesn't make it the latest" {
  tab = at_the_count()
  count(tab, "60", out_of: "100")
  if each(true, false) { tab.click("+12 h") }
  count(tab, "90", out_of: "100")
  tab.click("Remove 60 of 100")
  expect shown(tab, "#counts strong") == "90 of 100, or 90%"
  tab.click("Undo")
  expect shown(tab, "#counts strong") == "90 of 100, or 90% | 60 of 100, or 60%"
  expect shown(tab, "#advice .figure") == "Time to sow!"
}

test "the advice follows the last count, even if it repeats one from that minute" {
  tab = at_the_count()
  for sprouted in ["60", "90", "60"] { count(tab, sprouted, out_of: "100") }
  expect shown(tab, "#advice .figure") == "Wait a little"
}

test "a count from before a second soaking is listed, but gives no advice" {
  tab = at_the_count()
  count(tab, "10", out_of: "100")
  go(tab, "Soak")
  for step in ["I've drained the tub", "+1 day", "I've drained the tub"] { tab.click(step) }
  go(tab, "Count")
  expect shown(tab, "#counts strong") == "10 of 100, or 10%" and shown(tab, "#advice") == ""
}

test "the tray follows her typing" {
  tab = at_the_count()
  tab.type("Grains in the sample", "400")
  tab.type("Sprouted grains", "12")
  expect tab.count(css(".small-grain")) == 400 and tab.count(css(".shoot")) == 12
}

test "only a count that meets the goal turns the advice green, and gives the big grain leaves" {
  (sprouted, expected) = each(("79", 0), ("80", 1))
  tab = at_the_count()
  count(tab, sprouted, out_of: "100")
  expect tab.count(css("#advice.sow")) == expected
  expect tab.count(css(".first-leaves")) == expected
}

const sample_limits = "Count from 10 to 400 whole grains."

test "a sample that's too large or too small gets the limits" {
  var tab = come_back(start_soak("10"), 12h)
  add_reading(tab, "45")
  tab = come_back(tab, 60h)
  tab.click("I've drained the tub")
  go(tab, "Count")
  for (sprouted, grains) in [("450", "500"), ("9", "9")] {
    count(tab, sprouted, out_of: grains)
    expect shown(tab, "form .problem") == sample_limits and shown(tab, "#counts") == ""
    expect tab.value("Grains in the sample") == grains and tab.value("Sprouted grains") == sprouted
  }

  count(tab, "360", out_of: "400")
  expect shown(tab, "#advice .figure") == "Time to sow!" and shown(tab, ".problem") == ""
}
