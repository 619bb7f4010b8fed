import test_tabs { BrowserTab, css, open_tab }
import ../helpers {
  add_batch, choose, choose_job, come_back, count, delete, drain, go, jobs_shown, leave_practice,
  listed, rename, set_target, shown, start_both, start_soak, steps_marked,
}

with test_tabs

fn past(tab: BrowserTab) -> Text { shown(tab, "#past tbody tr:has(button)") }

fn drain_both(tab: BrowserTab) {
  for name in ["Main", "Sticky"] { drain(tab, name) }
}

// Both are drained at their target on March 6 at 9:00 AM, and Sticky's count is on show.
fn both_sprouting() -> BrowserTab {
  tab = come_back(start_both("20", "20"), 120h)
  drain_both(tab)
  go(tab, "Count")
  tab
}

test "the round takes a batch from draining to sowing, and it can be reopened as it was" {
  var tab = start_both("20", "20")
  set_target(tab, "degree_days", "60")
  tab = come_back(tab, 72h)
  tending = "Reading due Mon, Mar 1, 9:00 PM Fresh water due Tue, Mar 2, 9:00 AM"
  expect jobs_shown(tab) == [tending, "{tending} Drain due Thu, Mar 4, 9:00 AM"]
  drain_both(tab)
  expect listed(tab) == "Main 60.0 of 100 | Sticky 60.0 of 60" and steps_marked(tab, "Locked") == ""
  expect jobs_shown(tab) == ["Drained short of its target.", "Count next Fri, Mar 5, 9:00 PM"]
  tab = come_back(tab, 36h)
  choose_job(tab, 2, "Count due")
  count(tab, "70")
  expect jobs_shown(tab)[1] == "Count next Sat, Mar 6, 9:00 AM"
  tab = come_back(tab, 12h)
  count(tab, "85")
  expect jobs_shown(tab)[1] == "Sow due Sat, Mar 6, 9:00 AM"

  tab = come_back(tab, 1h)
  choose(tab, "Main")
  for step in ["Soak", "Sprout", "Count"] {
    go(tab, step)
    expect not tab.is_visible("I've sown it") and steps_marked(tab, "Locked") == "Sprout | Count"
  }

  choose_job(tab, 2, "Sow due")
  expect tab.is_focused("I've sown it")
  tab.click("I've sown it")
  expect listed(tab) == "Main 60.0 of 100" and shown(tab, "#batch-name") == "Main"
  record = "Sticky Mar 1, 2027, 9:00 AM 60.0 85% Mar 6, 2027, 10:00 AM Reopen"
  expect past(tab) == record

  delete(tab, "Main")
  add_batch(tab, "Sticky")
  tab.click("Reopen Sticky")
  expect tab.is_visible("Another batch that's under way has that name.")
  expect listed(tab) == "Sticky 0.0 of 60" and past(tab) == record
  rename(tab, "Late")
  tab.click("Reopen Sticky")
  expect listed(tab) == "Sticky 60.0 of 60 | Late 0.0 of 60" and past(tab) == ""
  expect shown(tab, "#counts strong") == "85 of 100, or 85% | 70 of 100, or 70%"
  expect jobs_shown(tab)[0] == "Sow due Sat, Mar 6, 9:00 AM"
}

test "the last sown comes first, even within a minute, and needs no count" {
  tab = both_sprouting()
  (first, last) = each(("Main", "Sticky"), ("Sticky", "Main"))
  for name in [first, last] {
    choose(tab, name)
    tab.click("I've sown it")
  }

  tab.reload()
  record = "Mar 1, 2027, 9:00 AM 100.0 No count Mar 6, 2027, 9:00 AM Reopen"
  expect past(tab) == "{last} {record} | {first} {record}" and tab.is_visible("Start a new batch")
  for step in ["Delete {last}", "Delete this batch"] { tab.click(step) }
  expect past(tab) == "{first} {record}"
}

test "a sown batch frees its place, and can't be reopened while six are under way" {
  tab = both_sprouting()
  tab.click("I've sown it")
  for name in ["B", "C", "D", "E", "F"] { add_batch(tab, name) }
  tab.click("Reopen Sticky")
  expect tab.is_visible("Six batches are under way already. Sow or delete one first.")
  expect tab.count(css("#round li")) == 6 and past(tab).starts_with("Sticky")
}

test "an Undo is refused once its batch is sown, in this tab or another" {
  tab = both_sprouting()
  count(tab, "85")
  sower = if each(false, true) { open_tab("/") } else { tab }
  tab.click("Remove 85 of 100")
  choose(sower, "Sticky")
  sower.click("I've sown it")
  tab.click("Undo")
  expect tab.is_visible("That batch has been sown. To change it, reopen it from Past batches.")
  expect past(tab).contains("No count")
}

test "sowing and reopening in practice leave the real batches alone" {
  tab = both_sprouting()
  for step in ["I've sown it", "+1 day", "I've sown it", "Reopen Sticky"] { tab.click(step) }
  expect listed(tab) == "Sticky 100.0 of 100"
  expect past(tab) == "Main Mar 1, 2027, 9:00 AM 100.0 No count Mar 7, 2027, 9:00 AM Reopen"
  leave_practice(tab)
  expect listed(tab) == "Main 100.0 of 100" and shown(tab, "#past tbody strong") == "Sticky"
}

test "a long name among the past batches fits the screen" {
  set_time_limit(2m)
  tab = both_sprouting()
  tab.resize(each(360, 800), 760)
  rename(tab, "W".repeat(30))
  tab.click("I've sown it")
  expect not tab.overflows_horizontally(css("html, #past, #past div:has(> table), .toast"))
}

test "a double click sows one batch, and not the next one too" {
  tab = both_sprouting()
  go(tab, "Sprout")
  tab.double_click("I've sown it")
  expect listed(tab) == "Main 100.0 of 100"
}

test "a batch that's reopened and sown again has one line, with the later date" {
  var tab = come_back(start_soak("20"), 120h)
  for step in ["I've drained the tub", "On to sprouting", "I've sown it"] { tab.click(step) }
  tab = come_back(tab, 48h)
  for step in ["Reopen Batch 1", "I've sown it"] { tab.click(step) }
  expect past(tab) == "Batch 1 Mar 1, 2027, 9:00 AM 100.0 No count Mar 8, 2027, 9:00 AM Reopen"
}
