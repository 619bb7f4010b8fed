import test_tabs { BrowserTab, css, open_tab }
import ../helpers { come_back, count, go, shown, start_soak, steps_marked }
import ../rules/batch { Batch }
import ../saves { minute, open_on, soak_from }

with test_tabs

fn correct_draining(tab: BrowserTab, time: Str) {
  tab.click("Correct the draining")
  tab.type(css("#drained-at"), time)
  tab.click("Save correction")
}

test "a late tick can be moved to when she really drained" {
  tab = come_back(start_soak("20"), 120h)
  tab.click("I've drained the tub")
  expect shown(tab, "#warmth") == "100.0 of 100 degree-days" and steps_marked(tab, "Locked") == ""
  expect shown(tab, "#dry-spells li") == "Drained Sat, Mar 6, 9:00 AM"
  correct_draining(tab, "2027-03-05T21:00")
  expect shown(tab, "#dry-spells li") == "Drained Fri, Mar 5, 9:00 PM"
  expect shown(tab, "#warmth") == "90.0 of 100 degree-days"
  expect steps_marked(tab, "Locked") == "Sprout | Count"
  correct_draining(tab, "2027-03-06T09:00")
  expect steps_marked(tab, "Locked") == ""
  expect shown(tab, ".sprouted") == "Sprouted Sun, Mar 7 9:00 PM"
}

// Gives the reason that's on show, and closes its dialog.
fn refusal(tab: BrowserTab) -> Text {
  reason = shown(tab, "dialog .problem")
  tab.click("Cancel")
  reason
}

test "the draining has to be between the soak's start and now" {
  tab = come_back(start_soak("20"), 144h)
  tab.click("I've drained the tub")
  for (time, reason) in [
    ("2027-03-07T09:01", "That time is in the future."),
    ("2027-03-01T08:59", "That's before the seed went in the water."),
    ("1969-03-06T15:00", "Check the date and time. It has to be between the soak's start and now."),
  ] {
    correct_draining(tab, time)
    expect refusal(tab) == reason and shown(tab, "#warmth") == "120.0 of 100 degree-days"
  }

  correct_draining(tab, "2027-03-06T15:00")
  expect shown(tab, "#warmth") == "105.0 of 100 degree-days"
  expect shown(tab, ".sprouted") == "Sprouted Mon, Mar 8 3:00 AM"
}

// A soak at 12 °C from March 1, with times that a wrong clock made. It's now March 4, at 9:00 AM.
fn misdated(dry_spells: List<DrySpell> = [], drained_at: Minute? = none) -> BrowserTab {
  soak = Soak { ..soak_from("2027-03-01T09:00", 12.0), dry_spells, drained_at }
  come_back(open_on(Batch { soak }), 72h)
}

// It begins and ends at 9:00 AM.
fn spell(from: Str, to: Str) -> DrySpell {
  DrySpell { from: minute("{from}T09:00"), to: minute("{to}T09:00") }
}

test "a draining that a wrong clock dated ahead can be mended" {
  tab = misdated(drained_at: minute("2027-03-12T09:00"))
  expect shown(tab, "#warmth") == "36.0 of 100 degree-days"
  expect shown(tab, "#pace").starts_with("Part of this soak is dated 8 days from now")
  correct_draining(tab, "2027-03-02T09:00")
  expect shown(tab, "#warmth") == "12.0 of 100 degree-days"
  expect shown(tab, "#pace") == "The timer is stopped while the seed is out of the water."
}

test "a count applies only while it's from after the draining, and is kept either way" {
  var tab = come_back(start_soak("20"), 120h)
  tab.click("I've drained the tub")
  tab = come_back(tab, 24h)
  go(tab, "Count")
  count(tab, "85")
  tab = come_back(tab, 1h)
  for (time, advice) in [("2027-03-07T09:01", ""), ("2027-03-07T09:00", "Time to sow!")] {
    go(tab, "Soak")
    correct_draining(tab, time)
    go(tab, "Count")
    expect shown(tab, "#advice .figure") == advice
    expect shown(tab, "#counts strong") == "85 of 100, or 85%"
  }
}

test "a draining isn't corrected once another tab has moved or unticked it" {
  tab = come_back(start_soak("20"), 120h)
  for step in ["I've drained the tub", "Correct the draining"] { tab.click(step) }
  tab.type(css("#drained-at"), "2027-03-02T09:00")
  other = open_tab("/")
  go(other, "Soak")
  is_moved = each(true, false)
  if is_moved {
    correct_draining(other, "2027-03-05T21:00")
  } else {
    other.click("I've drained the tub")
  }

  tab.click("Save correction")
  expect refusal(tab).starts_with("The draining has been changed or unticked in another tab.")
  expect shown(tab, "#warmth .figure") == if is_moved { "90.0" } else { "100.0" }
  expect tab.is_checked("I've drained the tub") == is_moved
}

// A soak at 10 °C that was out of the water from March 2 until now, March 4, at 9:00 AM.
fn put_back() -> BrowserTab {
  var tab = come_back(start_soak("10"), 24h)
  tab.click("I've drained the tub")
  tab = come_back(tab, 48h)
  for step in ["I've drained the tub", "Yes, it's back in now"] { tab.click(step) }
  tab
}

fn open_spell(tab: BrowserTab, begun: Str = "") {
  tab.click(css("[aria-label^='Correct the spell from {begun}']"))
}

fn save_spell(tab: BrowserTab, from: Str, to: Str) {
  tab.type(css("#drained-at"), from)
  tab.type(css("#put-back-at"), to)
  tab.click("Save correction")
}

test "a late untick can be moved to when the seed really went back in" {
  tab = put_back()
  expect shown(tab, "#warmth .figure") == "10.0"
  open_spell(tab)
  tab.type("Put back", "2027-03-03T21:00")
  tab.click("Save correction")
  expect shown(tab, "#dry-spells li")
    == "Out of the water Tue, Mar 2, 9:00 AM to Wed, Mar 3, 9:00 PM"
  expect shown(tab, "#warmth .figure") == "15.0"
  expect shown(tab, "#fresh-water h3") == "Fresh water in 12 h"
}

test "a spell has to end after it begins, and be between the soak's start and now" {
  tab = put_back()
  for (from, to, reason) in [
    ("02T09:00", "02T09:00", "The seed has to go back in after it was drained."),
    ("03T09:00", "02T09:00", "The seed has to go back in after it was drained."),
    ("01T08:59", "04T09:00", "That's before the seed went in the water."),
    ("02T09:00", "04T09:01", "That time is in the future."),
  ] {
    open_spell(tab)
    save_spell(tab, "2027-03-{from}", "2027-03-{to}")
    expect refusal(tab) == reason and shown(tab, "#warmth .figure") == "10.0"
  }
}

test "the draining may meet an earlier spell, but neither may overlap the other" {
  tab = come_back(put_back(), 24h)
  tab.click("I've drained the tub")
  overlap = "That would overlap another spell out of the water."
  for time in ["2027-03-03T09:00", "2027-03-01T21:00"] {
    correct_draining(tab, time)
    expect refusal(tab) == overlap
  }

  expect shown(tab, "#warmth .figure") == "20.0"
  correct_draining(tab, "2027-03-04T09:00")
  expect shown(tab, "#warmth .figure") == "10.0"
  open_spell(tab)
  save_spell(tab, "2027-03-02T09:00", "2027-03-04T09:01")
  expect refusal(tab) == overlap
}

test "spells that a wrong clock dated ahead can be mended, one at a time" {
  tab = misdated(dry_spells: [spell("2027-03-12", "2027-03-13"), spell("2027-03-14", "2027-03-15")])
  open_spell(tab, "Fri, Mar 12")
  save_spell(tab, "2027-03-02T09:00", "2027-03-03T09:00")
  expect shown(tab, "#warmth .figure") == "24.0" and tab.count(css("#pace.problem")) == 1
  open_spell(tab, "Sun, Mar 14")
  save_spell(tab, "2027-03-01T21:00", "2027-03-02T09:01")
  expect shown(tab, "dialog .problem") == "That would overlap another spell out of the water."
  save_spell(tab, "2027-03-01T21:00", "2027-03-02T09:00")
  expect shown(tab, "#warmth .figure") == "18.0" and tab.count(css("#pace.problem")) == 0
  expect shown(tab, "#dry-spells small")
    == "Tue, Mar 2, 9:00 AM to Wed, Mar 3, 9:00 AM | Mon, Mar 1, 9:00 PM to Tue, Mar 2, 9:00 AM"
}

test "a spell that another tab has changed is left as it is" {
  tab = put_back()
  other = open_tab("/")
  for it in [tab, other] { open_spell(it) }
  save_spell(other, "2027-03-02T21:00", "2027-03-04T09:00")
  tab.click(each("Save correction", "Remove"))
  expect tab.is_visible("That spell has been changed or removed in another tab. Check it again.")
  expect shown(tab, "#warmth .figure") == "15.0" and not tab.is_visible("Undo")
}

test "a spell can be removed, and brought back" {
  tab = put_back()
  open_spell(tab)
  save_spell(tab, "2027-03-02T09:00", "2027-03-03T21:00")
  open_spell(tab)
  tab.click("Remove")
  expect shown(tab, "#warmth .figure") == "30.0" and shown(tab, "#dry-spells") == ""
  expect shown(tab, "#fresh-water h3") == "Time for fresh water!"
  tab.click("Undo")
  expect shown(tab, "#warmth .figure") == "15.0"
  expect shown(tab, "#fresh-water h3") == "Fresh water in 12 h"
}

test "a removal can't be undone over a draining that has taken its place" {
  tab = put_back()
  tab.click("I've drained the tub")
  open_spell(tab)
  tab.click("Remove")
  correct_draining(tab, "2027-03-03T09:00")
  tab.click("Undo")
  expect tab.is_visible("That can't be undone, as the log has changed since.")
  expect shown(tab, "#warmth .figure") == "20.0"
}

test "Undo brings back even a spell that a wrong clock ran on past the draining" {
  tab = misdated(
    dry_spells: [spell("2027-03-02", "2027-03-13")],
    drained_at: minute("2027-03-03T09:00"),
  )
  open_spell(tab)
  tab.click("Remove")
  expect shown(tab, "#warmth .figure") == "24.0" and tab.count(css("#pace.problem")) == 0
  tab.click("Undo")
  expect shown(tab, "#warmth .figure") == "12.0" and tab.count(css("#pace.problem")) == 1
}

test "both ends of a spell show on a phone" {
  set_time_limit(2m)
  tab = put_back()
  tab.resize(360, 760)
  open_spell(tab)
  expect not tab.overflows_horizontally(css("html, #dry-spells small, dialog"))
}
