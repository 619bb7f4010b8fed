import test_tabs { BrowserTab, css, open_tab, wait }
import ../helpers {
  add_batch, add_reading, choose, come_back, go, jobs_shown, listed, rename, shown, start,
  start_both, start_soak,
}

with test_tabs

// Starts Main, Sticky and then Late, which is left on show.
fn start_three(main: Str, sticky: Str, late: Str) -> BrowserTab {
  tab = start_both(main, sticky)
  add_batch(tab, "Late")
  start(tab, late)
  tab
}

fn boxes(tab: BrowserTab) -> Text { shown(tab, "#also-for label") }

fn ticked(tab: BrowserTab) -> List<Text> {
  tab.texts(css("#also-for label")).filter(name => tab.is_checked(name))
}

// The temperatures in a batch's log, latest first.
fn log_of(tab: BrowserTab, name: Str) -> Text {
  choose(tab, name)
  shown(tab, "#log tbody strong")
}

fn add_earlier(tab: BrowserTab, celsius: Str, taken: Str) {
  tab.click("Earlier…")
  tab.type("Date and time", taken)
  add_reading(tab, celsius)
}

test "a reading goes to the batch on show and the ticked one, and not to the third" {
  tab = come_back(start_three("10", "14", "8"), 12h)
  expect shown(tab, "#batch-name") == "Main" and tab.is_visible("Also for")
  expect boxes(tab) == "Sticky | Late" and ticked(tab) == []
  tab.click("Sticky")
  expect ticked(tab) == ["Sticky"]
  add_reading(tab, "12")
  expect tab.is_visible("Added 12.0 °C to Main and Sticky.") and shown(tab, "#batch-name") == "Main"
  expect ticked(tab) == [] and tab.value("Water temperature in °C") == ""
  next = "Fresh water next Tue, Mar 2, 9:00 AM"
  expect jobs_shown(tab) == [next, next, "Reading due Mon, Mar 1, 9:00 PM"]
  expect listed(come_back(tab, 12h)) == "Main 11.0 of 100 | Sticky 13.0 of 100 | Late 8.0 of 100"
}

test "an earlier reading is shared too, and is then corrected one batch at a time" {
  tab = come_back(start_three("10", "14", "8"), 24h)
  choose(tab, "Late")
  for name in ["Sticky", "Main"] { tab.click(name) }
  add_earlier(tab, "16", "2027-03-01T21:00")
  expect tab.is_visible("Added 16.0 °C to Main, Sticky and Late.")
  expect listed(tab) == "Main 13.0 of 100 | Sticky 15.0 of 100 | Late 12.0 of 100"
  expect ["Main", "Sticky", "Late"].map(name => log_of(tab, name))
    == ["16.0 | 10.0", "16.0 | 14.0", "16.0 | 8.0"]
  due = "Fresh water due Tue, Mar 2, 9:00 AM Reading due Tue, Mar 2, 9:00 AM"
  expect jobs_shown(tab) == [due, due, due]
  tab.click("Correct Mon, Mar 1, 9:00 PM")
  expect tab.count(css("dialog fieldset")) == 0
  tab.type(css("dialog .temperature input"), "10")
  tab.click("Save correction")
  expect listed(tab) == "Main 13.0 of 100 | Sticky 15.0 of 100 | Late 9.0 of 100"
}

test "a time before one soak's start is refused for all, and the form keeps what she entered" {
  var tab = start_soak("10")
  rename(tab, "Main")
  tab = come_back(tab, 6h)
  add_batch(tab, "Sticky")
  start(tab, "14")
  tab = come_back(tab, 6h)
  tab.click("Sticky")
  add_earlier(tab, "18", "2027-03-01T12:00")
  expect shown(tab, ".problem")
    == "That's before Sticky went in the water, so no batch got the reading."
  expect listed(tab) == "Main 5.0 of 100 | Sticky 3.5 of 100" and ticked(tab) == ["Sticky"]
  tab.click("Sticky")
  tab.click("Add reading")
  expect listed(tab) == "Main 8.0 of 100 | Sticky 3.5 of 100"
  expect shown(tab, ".problem, .toast") == ""
}

test "a minute that one batch has a reading for is refused for all" {
  tab = come_back(start_both("10", "10"), 12h)
  choose(tab, "Sticky")
  add_reading(tab, "15")
  choose(tab, "Main")
  tab.click("Sticky")
  add_reading(tab, "12")
  expect shown(tab, ".problem")
    == "Sticky already has a reading for that minute, so no batch got this one."
  expect jobs_shown(tab)[0] == "Reading due Mon, Mar 1, 9:00 PM" and shown(tab, ".toast") == ""
  expect listed(come_back(tab, 12h)) == "Main 10.0 of 100 | Sticky 12.5 of 100"
}

test "a refusal names the first in the round, and replacing is offered only with no box ticked" {
  tab = start_three("10", "14", "8")
  choose(tab, "Sticky")
  for (box, first) in [("Late", "Sticky"), ("Main", "Main")] {
    tab.click(box)
    add_reading(tab, "12")
    expect shown(tab, ".problem").starts_with("{first} already has")
    expect not tab.is_visible("Replace it")
  }

  for step in ["Late", "Main", "Add reading", "Replace it"] { tab.click(step) }
  expect ["Main", "Sticky", "Late"].map(name => log_of(tab, name)) == ["10.0", "12.0", "8.0"]
}

test "only another batch that's in the water has a box, and a tick stays with its form" {
  tab = start_soak("10")
  rename(tab, "Main")
  add_batch(tab, "Sticky")
  choose(tab, "Main")
  expect tab.is_visible("Add reading") and not tab.is_visible("Also for")
  choose(tab, "Sticky")
  go(tab, "Soak")
  expect tab.is_visible("Start the soak") and not tab.is_visible("Also for")
  start(tab, "10")
  choose(tab, "Main")
  tab.click("Sticky")
  for name in ["Sticky", "Main"] { choose(tab, name) }
  expect boxes(tab) == "Sticky" and ticked(tab) == []
  choose(tab, "Sticky")
  tab.click("I've drained the tub")
  expect boxes(tab) == "Main"
  choose(tab, "Main")
  expect tab.is_visible("Add reading") and not tab.is_visible("Also for")
}

test "a shared reading in practice leaves the real batches alone" {
  tab = start_both("10", "10")
  tab.click("+12 h")
  choose(tab, "Main")
  tab.click("Sticky")
  add_reading(tab, "20")
  tab.click("+12 h")
  expect listed(tab) == "Main 15.0 of 100 | Sticky 15.0 of 100"
  for step in ["Sticky", "Back to real time", "Leave practice"] { tab.click(step) }
  expect listed(tab) == "Main 0.0 of 100 | Sticky 0.0 of 100" and ticked(tab) == []
  expect log_of(tab, "Main") == "10.0" and log_of(tab, "Sticky") == "10.0"
}
