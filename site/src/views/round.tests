import test_tabs { css, open_tab, wait }
import ../helpers {
  add_batch, add_reading, choose, choose_job, come_back, correct_reading, go, is_in_view,
  jobs_shown, listed, set_sowing_day, set_target, shown, start, start_earlier, start_soak,
}
import ../saves { store }

with test_tabs

test "each batch has its own targets and readings" {
  var tab = come_back(start_soak("10"), 24h)
  add_batch(tab, "Sticky")
  set_target(tab, "degree_days", "60")
  start(tab, "15")
  set_sowing_day(tab, "2027-03-13")
  tab = come_back(tab, 24h)
  expect listed(tab) == "Batch 1 20.0 of 100 | Sticky 15.0 of 60"
  correct_reading(tab, "Mon, Mar 1, 9:00 AM", "12")
  choose(tab, "Sticky")
  expect tab.value("Sowing day") == "2027-03-13"
  add_batch(tab, "Late")
  expect listed(tab) == "Batch 1 24.0 of 100 | Sticky 15.0 of 60 | Late 0.0 of 60"
  expect jobs_shown(tab)[2] == "The soak hasn't started."
  go(tab, "Soak")
  expect tab.value("Sowing day") == "" and tab.is_visible("Start the soak")
}

test "jobs fall due on the minute, and the page opens on the earliest" {
  var tab = come_back(start_soak("10"), 2h)
  add_batch(tab, "Sticky")
  start(tab, "15")
  tab = come_back(tab, 10h - 1m)
  choose(tab, "Sticky")
  expect jobs_shown(tab)
    == ["Reading next Mon, Mar 1, 9:00 PM", "Reading next Mon, Mar 1, 11:00 PM"]
  expect tab.count(css(".job.due")) == 0
  wait(1m)
  expect jobs_shown(tab) == ["Reading due Mon, Mar 1, 9:00 PM", "Reading next Mon, Mar 1, 11:00 PM"]
  expect tab.count(css(".job.due")) == 1
  choose_job(tab, 1, "Reading due")
  add_reading(tab, "10")
  tab = come_back(tab, 12h)
  expect shown(tab, "#batch-name") == "Sticky"
  expect jobs_shown(tab) == [
    "Fresh water due Tue, Mar 2, 9:00 AM Reading due Tue, Mar 2, 9:00 AM",
    "Reading due Mon, Mar 1, 11:00 PM",
  ]
}

test "the page opens on the first added if none has a job, and on the first of those that tie" {
  tab = open_tab("/")
  for name in ["Sticky", "Late"] { add_batch(tab, name) }
  tab.reload()
  expect shown(tab, "#batch-name") == "Batch 1"
  for name in ["Late", "Sticky"] {
    choose(tab, name)
    start(tab, "10")
    tab.reload()
    expect shown(tab, "#batch-name") == name
  }
}

test "an old save and two more batches fit a phone, where a job leads to its control" {
  set_time_limit(2m)
  var tab = open_tab("/")
  store(
    tab,
    `{"real":{"targets":{"degree_days":120,"water_hours":24,"sprout_hours":36,"sprouted_percent":80},"sowing_day":"2027-03-13","ticked":[],"soak":{"readings":{"all":[{"at":30064860,"celsius":12.0}]},"dry_spells":[]},"water_changes":[],"samples":[]}}`,
  )
  tab = come_back(tab, 48h)
  expect listed(tab) == "Batch 1 24.0 of 120" and tab.value("Sowing day") == "2027-03-13"
  for name in ["Sticky", "Late"] {
    add_batch(tab, name)
    start_earlier(tab, "12")
  }

  tab = come_back(tab, 0s)
  tab.resize(390, 800)
  due = "Reading due Mon, Mar 1, 9:00 PM Fresh water due Tue, Mar 2, 9:00 AM"
  expect jobs_shown(tab) == [due, due, due] and is_in_view(tab, "h1") and is_in_view(tab, "#round")
  expect not is_in_view(tab, "#take-reading")
  choose_job(tab, 3, "Reading due")
  expect is_in_view(tab, "#take-reading", top: 48.0) and tab.is_focused("Water temperature in °C")
  expect shown(tab, "#batch-name") == "Late" and is_in_view(tab, "#batch-name")
}

test "on a phone, the busiest line leaves room for the grain, and each of its jobs leads to its control" {
  set_time_limit(2m)
  tab = come_back(start_soak("10"), 240h)
  tab.resize(390, 800)
  expect is_in_view(tab, "h1") and is_in_view(tab, ".scene") and is_in_view(tab, "#warmth")
  for (job, panel, control) in [
    ("Fresh water due", "#fresh-water", "I changed the water"),
    ("Drain due", "#draining", "I've drained the tub"),
    ("Count next", "form.panel", "Sprouted grains"),
  ] {
    go(tab, "Float")
    choose_job(tab, 1, job)
    expect is_in_view(tab, panel, top: 48.0) and tab.is_focused(control)
    tab.click(control)
  }
}

test "choosing a batch brings it into view, when a round of six fills the phone" {
  set_time_limit(2m)
  var tab = open_tab("/")
  tab.resize(390, 800)
  for name in ["B", "C", "D", "E", "F"] { add_batch(tab, name) }
  expect is_in_view(tab, "#batch-name") and is_in_view(tab, ".trail")
  tab = come_back(tab, 0s)
  tab.resize(390, 800)
  expect not is_in_view(tab, ".trail")
  choose(tab, "B")
  expect is_in_view(tab, "#batch-name") and is_in_view(tab, ".trail")
}
