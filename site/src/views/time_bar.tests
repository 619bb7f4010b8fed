import test_tabs { BrowserTab, open_tab, wait }
import ../helpers {
  add_batch, add_reading, choose, come_back, correct_reading, delete, drain, go, leave_practice,
  rename, shown, start_both, start_soak,
}
import ../saves { store }

with test_tabs

test "skipping ahead moves the clock and the timer, until the page is reloaded" {
  tab = start_soak("12")
  for skip in ["+1 h", "+12 h", "+1 day"] { tab.click(skip) }
  expect shown(tab, ".clock small") == "Practice, 1 day 13 h ahead"
  expect shown(tab, "#now") == "Tue, Mar 2, 10:00 PM"
  expect shown(tab, "#warmth") == "18.5 of 100 degree-days"
  tab.click("To the target")
  expect shown(tab, "#now") == "Tue, Mar 9, 5:00 PM"
  expect shown(tab, "#warmth") == "100.0 of 100 degree-days" and tab.is_disabled("To the target")
  tab.reload()
  expect shown(tab, ".clock p") == "Real time Mon, Mar 1, 9:00 AM"
  expect shown(tab, "#warmth") == "0.0 of 100 degree-days"
}

test "the real soak goes on untouched behind a practice run" {
  tab = start_soak("12")
  tab.click("+1 h")
  add_reading(tab, "30")
  wait(2h)
  tab.click("Back to real time")
  tab.click("Cancel")
  expect shown(tab, "#warmth") == "3.0 of 100 degree-days"
  leave_practice(tab)
  expect shown(tab, ".clock small") == "Real time"
  expect shown(tab, "#warmth") == "1.0 of 100 degree-days"
}

test "there's no target to skip to before the soak, or in freezing water" {
  expect open_tab("/").is_disabled("To the target")
  expect start_soak("0").is_disabled("To the target")
}

test "the example is a practice run, which leaves her own ticks alone" {
  tab = open_tab("/")
  tab.click("Mix salt water")
  tab.click("Peek at an example soak")

  // Ten half days come to 54.75, and two hours at 12.5 add 1.04.
  expect shown(tab, "#warmth") == "55.7 of 100 degree-days"
  leave_practice(tab)
  expect tab.is_checked("Mix salt water") and not tab.is_checked("Stir in the seed")
}

test "a practice run that she closed doesn't swallow the next day's reading" {
  var tab = start_soak("10")
  tab.click("+1 h")
  tab = come_back(tab, 24h)
  add_reading(tab, "20")
  tab = come_back(tab, 24h)
  expect shown(tab, ".clock small") == "Real time" and shown(tab, "#warmth .figure") == "30.0"
}

test "a practice run belongs to its tab, and doesn't undo what another enters" {
  first = start_soak("10")
  first.click("+1 day")
  expect shown(first, "#warmth .figure") == "10.0"
  second = open_tab("/")
  expect shown(second, ".clock small") == "Real time" and shown(second, "#warmth .figure") == "0.0"
  expect shown(first, ".clock small") == "Practice, 1 day ahead"
  correct_reading(second, "Mon, Mar 1, 9:00 AM", "12")
  add_reading(first, "30")
  expect shown(first, "#log tbody strong") == "30.0 | 10.0"
  if each(false, true) {
    leave_practice(first)
    expect shown(first, "#log tbody strong") == "12.0"
  }

  second.close()
  tab = come_back(first, 48h)
  expect shown(tab, ".clock small") == "Real time" and shown(tab, "#log tbody strong") == "12.0"
  expect shown(tab, "#warmth .figure") == "24.0"
}

test "the page opens on the real batch, even if an older version saved a practice run" {
  var tab = open_tab("/")
  store(
    tab,
    `{"real":{"soak":{"readings":{"all":[{"at":30064860,"celsius":12.0}]}}},"practice":{"batch":{},"minutes_ahead":60}}`,
  )
  tab = come_back(tab, 12h)
  expect shown(tab, ".clock p") == "Real time Mon, Mar 1, 9:00 PM"
  expect shown(tab, "#warmth .figure") == "6.0" and shown(tab, ".alert") == ""
}

test "in practice, each reading form says that entries won't be kept, on a phone too" {
  set_time_limit(2m)
  note = "This is a practice run, so entries won't be kept."
  tab = start_soak("10")
  tab.resize(each(360, 1280), 760)
  expect not tab.is_visible(note)
  tab.click("+1 day")
  expect shown(tab, "#take-reading .practice-note") == note
  tab.click("Correct Mon, Mar 1, 9:00 AM")
  expect shown(tab, "dialog .practice-note") == note
  tab.click("Cancel")
  add_batch(tab, "Sticky")
  go(tab, "Soak")
  expect tab.is_visible("Start the soak") and tab.is_visible(note)
}

test "leaving practice says that another tab has deleted her batch, and waits for her to choose" {
  tab = start_both("10", "10")
  tab.click("+1 h")
  deleted = each("Sticky", "Main")
  delete(open_tab("/"), deleted)
  tab.click("Back to real time")
  question = shown(tab, "dialog")
  tab.click("Leave practice")
  if deleted == "Sticky" {
    expect shown(tab, ".alert").contains("Sticky, was deleted in another tab")
    expect shown(tab, "[role=tab], #batch-name") == "" and not tab.is_visible("Add reading")
    choose(tab, "Main")
  }

  expect shown(tab, "#batch-name") == if deleted == "Sticky" { "Main" } else { "Sticky" }
  expect shown(tab, ".alert") == "" and tab.is_visible("Add reading")
  expect question.contains("will go. Practice hasn't changed your real batches.")
}

test "a batch that's added in practice isn't taken for a real one that another tab adds" {
  tab = start_both("10", "10")
  tab.click("+1 h")
  add_batch(tab, "Late")
  add_batch(open_tab("/"), "Red")
  leave_practice(tab)
  expect shown(tab, "#round .name") == "Main | Sticky | Red"
  expect shown(tab, "#batch-name") == "Sticky" and shown(tab, ".alert") == ""
}

// What another tab can do to a batch that's drained at its target.
type Deed = delete | sow | sow_and_reopen | rename_and_delete

fn Deed.do_to(self, tab: BrowserTab, name: Str) {
  choose(tab, name)
  match self {
    :delete => delete(tab, name)
    :sow => tab.click("I've sown it")
    :sow_and_reopen => for step in ["I've sown it", "Reopen {name}"] { tab.click(step) }
    :rename_and_delete => {
      rename(tab, "Red")
      delete(tab, "Red")
    }
  }
}

type Run = after_the_deed | on_her_batch | on_the_other | example

test "after any practice run, she's where a tab that stayed in real time is" {
  set_time_limit(3m)
  tab = come_back(start_both("20", "20"), 120h)
  for name in ["Main", "Sticky"] { drain(tab, name) }

  (stayed, other) = (open_tab("/"), open_tab("/"))
  choose(stayed, "Sticky")
  run = each(Run.all)
  deed = each(Deed.all)
  if run == :after_the_deed { deed.do_to(other, "Sticky") }
  if run == :example { go(tab, "Float") }
  tab.click(if run == :example { "Peek at an example soak" } else { "+1 h" })
  if run == :on_the_other { choose(tab, "Main") }
  if run != :after_the_deed { deed.do_to(other, "Sticky") }
  tab.click("Back to real time")
  if tab.is_visible("Leave practice") { tab.click("Leave practice") }
  expect shown(tab, ".alert, #batch-name, h2") == shown(stayed, ".alert, #batch-name, h2")
}
