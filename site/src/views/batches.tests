import test_tabs { css, open_tab }
import ../helpers { add_batch, choose, go, listed, set_target, shown, start, start_soak }

with test_tabs

test "a new batch needs a name, takes only the targets, and clears nothing" {
  tab = start_soak("10")
  set_target(tab, "degree_days", "120")
  tab.click("New batch")
  tab.click("Cancel")
  expect tab.is_visible("Add reading") and listed(tab) == "Batch 1 0.0 of 120"
  add_batch(tab, " Sticky ")
  expect shown(tab, "h2") == "Float off the empty grains"
  for step in ["Float", "Rinse", "Sprout", "Count", "Soak"] {
    go(tab, step)
    expect shown(tab, "#batch-name") == "Sticky"
  }

  expect tab.is_visible("Start the soak") and shown(tab, "#warmth") == "0.0 of 120 degree-days"
  go(tab, "Float")
  choose(tab, "Batch 1")
  expect tab.is_visible("Add reading") and shown(tab, "[aria-current=true] .name") == "Batch 1"
}

test "each tab has its own batch on show, and enters for that one" {
  tab = open_tab("/")
  other = open_tab("/")
  add_batch(other, "Sticky")
  start(tab, "10")
  start(other, "20")
  expect shown(tab, "#batch-name, .thermometer") == "Batch 1 | 10.0 °C"
  expect shown(other, "#batch-name, .thermometer") == "Sticky | 20.0 °C"
}

test "two tabs can't both take one name" {
  tab = open_tab("/")
  tab.click("New batch")
  tab.type("Name", "sticky")
  add_batch(open_tab("/"), "Sticky")
  tab.click("Add batch")
  expect shown(tab, ".problem") == "Another batch that's under way has that name."
  expect tab.count(css("#round li")) == 2
}

test "the example is alone, and leaving it goes back to the batch that she was on" {
  tab = open_tab("/")
  add_batch(tab, "Sticky")
  tab.click("Peek at an example soak")
  expect listed(tab) == "Example 55.7 of 100"
  for step in ["+1 h", "Back to real time", "Leave practice"] { tab.click(step) }
  expect listed(tab) == "Batch 1 0.0 of 100 | Sticky 0.0 of 100"
  expect shown(tab, "#batch-name") == "Sticky"
}
