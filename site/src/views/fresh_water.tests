import test_tabs { css, open_tab, wait }
import ../helpers {
  add_batch, choose_job, come_back, leave_practice, listed, shown, start, start_soak,
}
import ../rules/batch { Batch }
import ../saves { minute, open_on, soak_from }

with test_tabs

test "the water timer calls on the minute, and changing the water leaves the soak alone" {
  tab = come_back(start_soak("12"), 24h - 1m)
  expect shown(tab, "#fresh-water h3") == "Fresh water in 1 min"
  wait(1m)
  expect shown(tab, "#fresh-water h3") == "Time for fresh water!"
  expect tab.title() == "Fresh water for Batch 1! · Rice Seed Soaking Guide"
  expect tab.attribute(css(".murk"), "opacity") == "0.8"
  expect shown(tab, ".speech") == "Fresh water, please!"
  tab.click("I changed the water")
  expect shown(tab, "#fresh-water .hint") == "Due Wed, Mar 3, 9:00 AM · 1 change so far"
  expect shown(tab, "#warmth") == "12.0 of 100 degree-days"
  expect tab.title() == "Rice Seed Soaking Guide"
  expect tab.attribute(css(".murk"), "opacity") == "0" and shown(tab, ".speech") == ""
}

test "a change that's pressed twice counts once, and can be undone" {
  tab = come_back(start_soak("12"), 5h)
  tab.double_click("I changed the water")
  expect shown(tab, "#fresh-water .hint") == "Due Tue, Mar 2, 2:00 PM · 1 change so far"
  tab.click("Undo")
  expect shown(tab, "#fresh-water .hint") == "Due Tue, Mar 2, 9:00 AM · 0 changes so far"
  expect tab.attribute(css("#fresh-water progress"), "value") == "79"  // 19 of 24 hours are left.
}

test "an Undo isn't carried from the real batch to a practice one" {
  tab = start_soak("12")
  tab.click("I changed the water")
  expect tab.is_visible("Undo")
  tab.click("+1 h")
  expect not tab.is_visible("Undo")
}

test "two tabs work on one soak, and neither loses what the other enters" {
  first = come_back(start_soak("12"), 5h)
  second = open_tab("/")
  first.type("Water temperature in °C", "14")
  second.click("I changed the water")
  first.click("Add reading")
  for tab in [first, second] {
    expect shown(tab, "#fresh-water .hint").ends_with("1 change so far")
    expect shown(tab, ".thermometer") == "14.0 °C"
  }
}

test "a change that a wrong clock dated next year doesn't silence the timer" {
  soak = soak_from("2027-03-01T09:00", 12.0)
  tab = come_back(open_on(Batch { soak, water_changes: [minute("2028-03-01T09:00")] }), 24h)
  expect shown(tab, "#fresh-water h3") == "Time for fresh water!"
  tab.click("I changed the water")
  expect shown(tab, "#fresh-water h3") == "Fresh water in 1 day"
}

test "a practice run that's left open doesn't silence the real tub" {
  tab = come_back(start_soak("10"), 24h - 1m)
  for step in ["To the target", "I've drained the tub"] { tab.click(step) }
  expect tab.title() == "Rice Seed Soaking Guide" and shown(tab, ".alert") == ""
  wait(1m)
  expect tab.title() == "Fresh water for Batch 1! · Rice Seed Soaking Guide"
  expect shown(tab, ".alert").starts_with("Your real seed needs fresh water: Batch 1.")
  leave_practice(tab)
  expect shown(tab, "#fresh-water h3") == "Time for fresh water!" and shown(tab, ".alert") == ""
}

test "a real change in another tab quiets the practicing one, and leaves its Undo" {
  tab = come_back(start_soak("10"), 24h)
  for step in ["+1 h", "I changed the water"] { tab.click(step) }
  expect shown(tab, ".alert").starts_with("Your real seed needs fresh water: Batch 1.")
  open_tab("/").click("I changed the water")
  expect tab.title() == "Rice Seed Soaking Guide" and shown(tab, ".alert") == ""
  tab.click("Undo")
  expect shown(tab, "#fresh-water h3") == "Time for fresh water!" and shown(tab, ".alert") == ""
}

test "the practice copy's call isn't taken for the real tub's" {
  tab = start_soak("12")
  tab.click("+1 day")
  expect tab.title() == "Fresh water for Batch 1 (practice)! · Rice Seed Soaking Guide"
  expect shown(tab, ".alert") == ""
}

test "the title names each batch that needs water, whichever is on show" {
  var tab = come_back(start_soak("10"), 2h)
  add_batch(tab, "Sticky")
  start(tab, "15")
  tab = come_back(tab, 22h)
  choose_job(tab, 2, "Reading due")
  expect tab.title() == "Fresh water for Batch 1! · Rice Seed Soaking Guide"
  choose_job(tab, 1, "Fresh water due")
  tab.click("I changed the water")
  expect listed(tab) == "Batch 1 10.0 of 100 | Sticky 13.7 of 100"
  tab = come_back(tab, 2h - 1m)
  expect tab.title() == "Rice Seed Soaking Guide"
  wait(1m)
  expect tab.title() == "Fresh water for Sticky! · Rice Seed Soaking Guide"
  tab = come_back(tab, 22h)
  expect tab.title() == "Fresh water for Batch 1 and Sticky! · Rice Seed Soaking Guide"
}
