import test_tabs { css, open_tab, wait }
import ../helpers {
  add_batch, choose, come_back, correct_to, delete, drain, go, jobs_shown, leave_practice, listed,
  rename, set_target, shown, start, start_both, start_earlier, start_soak,
}
import ../saves { saved_text }

with test_tabs

test "a new batch needs a name, takes only the targets, and clears nothing" {
  tab = start_soak("10")
  set_target(tab, "degree_days", "120")
  tab.click("New batch")
  tab.click("Cancel")
  expect tab.is_visible("Add reading") and listed(tab) == "Batch 1 0.0 of 120"
  add_batch(tab, " Sticky ")
  expect shown(tab, "h2") == "Float off the empty grains"
  for step in ["Float", "Rinse", "Sprout", "Count", "Soak"] {
    go(tab, step)
    expect shown(tab, "#batch-name") == "Sticky"
  }

  expect tab.is_visible("Start the soak") and shown(tab, "#warmth") == "0.0 of 120 degree-days"
  go(tab, "Float")
  choose(tab, "Batch 1")
  expect tab.is_visible("Add reading") and shown(tab, "[aria-current=true] .name") == "Batch 1"
}

test "each tab has its own batch on show, and enters for that one" {
  tab = open_tab("/")
  other = open_tab("/")
  add_batch(other, "Sticky")
  start(tab, "10")
  start(other, "20")
  expect shown(tab, "#batch-name, .thermometer") == "Batch 1 | 10.0 °C"
  expect shown(other, "#batch-name, .thermometer") == "Sticky | 20.0 °C"
}

test "two tabs can't both take one name" {
  tab = open_tab("/")
  tab.click("New batch")
  tab.type("Name", "sticky")
  add_batch(open_tab("/"), "Sticky")
  tab.click("Add batch")
  expect shown(tab, ".problem") == "Another batch that's under way has that name."
  expect tab.count(css("#round li")) == 2
}

test "the example is alone, and leaving it goes back to the batch that she was on" {
  tab = open_tab("/")
  add_batch(tab, "Sticky")
  tab.click("Peek at an example soak")
  expect listed(tab) == "Example 55.7 of 100"
  for step in ["+1 h", "Back to real time", "Leave practice"] { tab.click(step) }
  expect listed(tab) == "Batch 1 0.0 of 100 | Sticky 0.0 of 100"
  expect shown(tab, "#batch-name") == "Sticky"
}

test "names have to fit and differ, and a seventh batch waits for a place" {
  set_time_limit(2m)
  tab = open_tab("/")
  tab.resize(360, 760)
  rename(tab, "Main")
  for (name, reason) in [
    (" main ", "Another batch that's under way has that name."),
    ("   ", "A name needs 1 to 30 characters."),
    ("abcdefghijklmnopqrstuvwxyzabcde", "A name needs 1 to 30 characters."),
  ] {
    add_batch(tab, name)
    expect shown(tab, ".problem") == reason and listed(tab) == "Main 0.0 of 100"
    tab.click("Cancel")
  }

  rename(tab, "MAIN")
  widest = "W".repeat(30)
  for name in ["B", "C", "D", "E", widest, "G"] { add_batch(tab, name) }
  expect shown(tab, ".problem") == "Six batches are under way already. Sow or delete one first."
  for step in ["Cancel", "Delete {widest}"] { tab.click(step) }
  expect not tab.overflows_horizontally(css("html, #round li, .lot, .name-bar, dialog"))
  tab.click("Cancel")
  expect shown(tab, "#round .name") == "MAIN | B | C | D | E | {widest}"
  delete(tab, "C")
  add_batch(tab, "G")
  expect shown(tab, "#round .name") == "MAIN | B | D | E | {widest} | G"
}

test "with none under way, the page offers a new one, which has the starting targets" {
  tab = open_tab("/")
  set_target(tab, "degree_days", "60")
  delete(tab, "Batch 1")
  other = open_tab("/")
  expect shown(other, "h2") == "No batch is under way" and other.is_disabled("Targets")
  tab.click("Start a new batch")
  tab.type("Name", "Main")
  tab.click("Add batch")
  for it in [tab, other] {
    expect listed(it) == "Main 0.0 of 100" and shown(it, "#batch-name") == "Main"
  }
}

test "Undo stays with its batch, and so does a half-typed form" {
  tab = come_back(start_both("10", "10"), 24h)
  for name in ["Sticky", "Main"] {
    choose(tab, name)
    tab.click("I changed the water")
  }

  choose(tab, "Sticky")
  expect tab.is_visible("Main: Fresh water! The soak carries on.")
  tab.click("Undo")
  expect jobs_shown(tab).map(line => line.contains("Fresh water due")) == [true, false]
  tab.type("Water temperature in °C", "30")
  choose(tab, "Main")
  expect tab.value("Water temperature in °C") == ""
}

test "a correction for a deleted batch can't reach a new one of that name" {
  tab = come_back(start_both("10", "10"), 24h)
  choose(tab, "Sticky")
  tab.click("Correct Mon, Mar 1, 9:00 AM")
  other = open_tab("/")
  delete(other, "Sticky")
  add_batch(other, "Sticky")
  start_earlier(other, "10")
  correct_to(tab, "12")
  expect shown(tab, "dialog .problem") == "That batch has been deleted."
  tab.click("Cancel")
  expect shown(tab, ".alert").contains("Sticky, was deleted in another tab")
  expect not tab.is_visible("Add reading") and tab.is_disabled("To the target")
  for it in [tab, other] { expect listed(it) == "Main 10.0 of 100 | Sticky 10.0 of 100" }
  choose(tab, "Sticky")
  expect tab.is_visible("Add reading") and shown(tab, ".alert") == ""
}

test "whatever else was begun for a deleted batch is refused, and says why" {
  (begin, finish) = each(
    ("I changed the water", "Undo"),
    ("Targets", "Save targets"),
    ("Rename Sticky", "Save name"),
    ("Delete Sticky", "Delete this batch"),
  )
  tab = start_both("10", "10")
  tab.click(begin)
  delete(open_tab("/"), "Sticky")
  saved = saved_text(tab)
  tab.click(finish)
  expect tab.is_visible("That batch has been deleted.")
  expect saved_text(tab) == saved
}

test "another tab's entry withdraws an Undo for that batch alone" {
  tab = start_both("10", "10")
  tab.click("I changed the water")
  other = open_tab("/")
  name = each("Main", "Sticky")
  drain(other, name)
  expect tab.is_visible("Undo") == (name == "Main")
}

test "practice copies every batch, and the real ones still call by name" {
  set_time_limit(2m)
  tab = start_both("10", "20")
  tab.click("To the target")
  expect shown(tab, "#now") == "Sat, Mar 6, 9:00 AM"
  expect listed(tab) == "Main 50.0 of 100 | Sticky 100.0 of 100"
  delete(tab, "Main")
  rename(tab, "Glutinous")
  add_batch(tab, "Late")
  expect listed(tab) == "Glutinous 100.0 of 100 | Late 0.0 of 100" and shown(tab, ".alert") == ""
  wait(24h)
  expect shown(tab, ".alert").starts_with("Your real seed needs fresh water: Main and Sticky.")
  expect tab.title().starts_with("Fresh water for Main, Sticky and Glutinous (practice)!")
  leave_practice(tab)
  expect listed(tab) == "Main 10.0 of 100 | Sticky 20.0 of 100"
}
