import test_tabs { BrowserTab, css, open_tab }
import ../helpers { come_back, go, shown, start_soak, steps_marked }

with test_tabs

fn correct_draining(tab: BrowserTab, time: Str) {
  tab.click("Correct the draining")
  tab.type(css("#drained-at"), time)
  tab.click("Save correction")
}

test "a late tick can be moved to when she really drained" {
  tab = come_back(start_soak("20"), 120h)
  tab.click("I've drained the tub")
  expect shown(tab, "#warmth") == "100.0 of 100 degree-days" and steps_marked(tab, "Locked") == ""
  expect shown(tab, "#dry-spells li") == "Drained Sat, Mar 6, 9:00 AM"
  correct_draining(tab, "2027-03-05T21:00")
  expect shown(tab, "#dry-spells li") == "Drained Fri, Mar 5, 9:00 PM"
  expect shown(tab, "#warmth") == "90.0 of 100 degree-days"
  expect steps_marked(tab, "Locked") == "Sprout | Count"
  correct_draining(tab, "2027-03-06T09:00")
  expect steps_marked(tab, "Locked") == ""
  expect shown(tab, ".sprouted") == "Sprouted Sun, Mar 7 9:00 PM"
}

// Gives the reason that's on show, and closes its dialog.
fn refusal(tab: BrowserTab) -> Text {
  reason = shown(tab, "dialog .problem")
  tab.click("Cancel")
  reason
}

test "the draining has to be between the soak's start and now" {
  tab = come_back(start_soak("20"), 144h)
  tab.click("I've drained the tub")
  for (time, reason) in [
    ("2027-03-07T09:01", "That time is in the future."),
    ("2027-03-01T08:59", "That's before the seed went in the water."),
    ("1969-03-06T15:00", "Check the date and time. It has to be between the soak's start and now."),
  ] {
    correct_draining(tab, time)
    expect refusal(tab) == reason and shown(tab, "#warmth") == "120.0 of 100 degree-days"
  }

  correct_draining(tab, "2027-03-06T15:00")
  expect shown(tab, "#warmth") == "105.0 of 100 degree-days"
  expect shown(tab, ".sprouted") == "Sprouted Mon, Mar 8 3:00 AM"
}

// A soak at 12 °C, with entries that a wrong clock made. It's now March 4, at 9:00 AM.
fn misdated(entries: Str) -> BrowserTab {
  tab = open_tab("/")
  log = `"readings":{"all":[{"at":30064860,"celsius":12.0}]},`
  tab.store(:unsent, "rice-notebook", `{"real":{"soak":{` + log + entries + `}}}`)
  come_back(tab, 72h)
}

test "a draining that a wrong clock dated ahead can be mended" {
  tab = misdated(`"drained_at":30080700`)  // That's March 12.
  expect shown(tab, "#warmth") == "36.0 of 100 degree-days"
  expect shown(tab, "#pace").starts_with("Part of this soak is dated 8 days from now")
  correct_draining(tab, "2027-03-02T09:00")
  expect shown(tab, "#warmth") == "12.0 of 100 degree-days"
  expect shown(tab, "#pace") == "The timer is stopped while the seed is out of the water."
}

test "a count applies only while it's from after the draining, and is kept either way" {
  var tab = come_back(start_soak("20"), 120h)
  tab.click("I've drained the tub")
  tab = come_back(tab, 24h)
  go(tab, "Count")
  tab.type("Sprouted grains", "85")
  tab.click("Check the count")
  tab = come_back(tab, 1h)
  for (time, advice) in [("2027-03-07T09:01", ""), ("2027-03-07T09:00", "Time to sow!")] {
    go(tab, "Soak")
    correct_draining(tab, time)
    go(tab, "Count")
    expect shown(tab, "#advice .figure") == advice
    expect shown(tab, "#counts strong") == "85 of 100, or 85%"
  }
}

test "a draining isn't corrected once another tab has moved or unticked it" {
  tab = come_back(start_soak("20"), 120h)
  for step in ["I've drained the tub", "Correct the draining"] { tab.click(step) }
  tab.type(css("#drained-at"), "2027-03-02T09:00")
  other = open_tab("/")
  go(other, "Soak")
  is_moved = each(true, false)
  if is_moved {
    correct_draining(other, "2027-03-05T21:00")
  } else {
    other.click("I've drained the tub")
  }

  tab.click("Save correction")
  expect refusal(tab).starts_with("The draining has been changed or unticked in another tab.")
  expect shown(tab, "#warmth .figure") == if is_moved { "90.0" } else { "100.0" }
  expect tab.is_checked("I've drained the tub") == is_moved
}
