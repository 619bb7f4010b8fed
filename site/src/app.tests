import json
import test_tabs { css, open_tab }
import ./helpers { shown, start_soak }
import ./rules/notebook { Notebook }
import ./rules/readings { Reading }

with test_tabs

test "a question about the practice batch can't clear the real one" {
  tab = start_soak("10")
  tab.click("+1 h")
  tab.click("New batch")
  expect tab.is_visible("Clear this batch")
  open_tab("/").click("Back to real time")
  expect not tab.is_visible("Clear this batch") and tab.is_visible("Add reading")
}

test "she's told if her saved batch can't be read" {
  tab = open_tab("/")
  tab.store(:unsent, "rice-notebook", `{"real": {"soak": {"readings": {"all": []}}}}`)
  tab.reload()
  expect shown(tab, ".alert").starts_with("Your saved batch couldn't be read")
}

test "nothing is cut off, on a phone or a laptop" {
  set_time_limit(2m)
  tab = open_tab("/")
  tab.resize(each(360, 1280), 760)
  tab.click("Peek at an example soak")
  expect not tab.overflows_horizontally(css("html, #log, #log div:has(> table), #log td"))
  for button in ["To the target", "I've drained the tub", "On to sprouting", "Count a sample"] {
    tab.click(button)
    expect not tab.overflows_horizontally(css("html, .panel"))
  }
}

test "no amount of poking about breaks the page" {
  set_time_limit(3m)
  tab = open_tab("/")
  tab.click("Peek at an example soak")
  tab.run_random_steps(80)
}

test "two months of readings in cold water still add up" {
  now = 30_064_860  // This is March 1, 2027, at 9:00 AM.
  var notebook = Notebook()
  for i in 0..120 {
    reading = Reading { at: now - (120 - i) * 12 * 60, celsius: 1.5 }
    notebook.enter(if i == 0 { :start(reading) } else { :measure(reading) })
  }

  tab = open_tab("/")
  tab.store(:unsent, "rice-notebook", json.encode(notebook))
  tab.reload()
  expect shown(tab, "#warmth") == "90.0 of 100 degree-days"
  expect shown(tab, "#plan h3") == "About 6 days 16 h of soaking to go"
}
