// Entering one reading for several tubs, with "Also for".
import test_tabs { BrowserTab, css, open_tab, wait }
import ../helpers {
  add_batch, add_earlier, add_reading, choose, choose_job, come_back, correct_to, delete, drain, go,
  is_in_view, jobs_shown, listed, log_of, rename, shown, start, start_both, start_soak, start_three,
  ticked,
}
import ../rules/readings { Reading }
import ../saves { minute, save_of, saved_shed, saved_text, store }

with test_tabs

fn boxes(tab: BrowserTab) -> Text { shown(tab, "#also-for label") }

test "a reading goes to the batch on show and the ticked one, and not to the third" {
  tab = come_back(start_three("10", "14", "8"), 12h)
  expect shown(tab, "#batch-name") == "Main" and tab.is_visible("Also for")
  expect boxes(tab) == "Sticky | Late" and ticked(tab) == []
  tab.click("Sticky")
  expect ticked(tab) == ["Sticky"]
  add_reading(tab, "12")
  expect tab.is_visible("Added 12.0 °C to Main and Sticky.") and shown(tab, "#batch-name") == "Main"
  expect ticked(tab) == [] and tab.value("Water temperature in °C") == ""
  next = "Fresh water next Tue, Mar 2, 9:00 AM"
  expect jobs_shown(tab) == [next, next, "Reading due Mon, Mar 1, 9:00 PM"]
  expect listed(come_back(tab, 12h)) == "Main 11.0 of 100 | Sticky 13.0 of 100 | Late 8.0 of 100"
}

test "an earlier reading is shared too, and is then corrected in all of its batches" {
  tab = come_back(start_three("10", "14", "8"), 24h)
  choose(tab, "Late")
  for name in ["Sticky", "Main"] { tab.click(name) }
  add_earlier(tab, "16", "2027-03-01T21:00")
  expect tab.is_visible("Added 16.0 °C to Main, Sticky and Late.")
  expect listed(tab) == "Main 13.0 of 100 | Sticky 15.0 of 100 | Late 12.0 of 100"
  expect ["Main", "Sticky", "Late"].map(name => log_of(tab, name))
    == ["16.0 | 10.0", "16.0 | 14.0", "16.0 | 8.0"]
  due = "Fresh water due Tue, Mar 2, 9:00 AM Reading due Tue, Mar 2, 9:00 AM"
  expect jobs_shown(tab) == [due, due, due]
  tab.click("Correct Mon, Mar 1, 9:00 PM")
  expect tab.count(css("dialog fieldset")) == 0
  correct_to(tab, "10")
  expect listed(tab) == "Main 10.0 of 100 | Sticky 12.0 of 100 | Late 9.0 of 100"
}

test "a time before one soak's start is refused for all, and the form keeps what she entered" {
  var tab = start_soak("10")
  rename(tab, "Main")
  tab = come_back(tab, 6h)
  add_batch(tab, "Sticky")
  start(tab, "14")
  tab = come_back(tab, 6h)
  tab.click("Sticky")
  add_earlier(tab, "18", "2027-03-01T12:00")
  expect shown(tab, ".problem")
    == "That's before Sticky went in the water, so no batch got the reading."
  expect listed(tab) == "Main 5.0 of 100 | Sticky 3.5 of 100" and ticked(tab) == ["Sticky"]
  tab.click("Sticky")
  tab.click("Add reading")
  expect listed(tab) == "Main 8.0 of 100 | Sticky 3.5 of 100"
  expect shown(tab, ".problem, .toast") == ""
}

test "a minute that one batch has a reading for is refused for all" {
  tab = come_back(start_both("10", "10"), 12h)
  choose(tab, "Sticky")
  add_reading(tab, "15")
  choose(tab, "Main")
  tab.click("Sticky")
  add_reading(tab, "12")
  expect shown(tab, ".problem")
    == "Sticky already has a reading for that minute, so no batch got this one."
  expect jobs_shown(tab)[0] == "Reading due Mon, Mar 1, 9:00 PM" and shown(tab, ".toast") == ""
  expect listed(come_back(tab, 12h)) == "Main 10.0 of 100 | Sticky 12.5 of 100"
}

test "a refusal names the first in the round, and replacing is offered only with no box ticked" {
  tab = start_three("10", "14", "8")
  choose(tab, "Sticky")
  for (box, first) in [("Late", "Sticky"), ("Main", "Main")] {
    tab.click(box)
    add_reading(tab, "12")
    expect shown(tab, ".problem").starts_with("{first} already has")
    expect not tab.is_visible("Replace it")
  }

  for step in ["Late", "Main", "Add reading", "Replace it"] { tab.click(step) }
  expect ["Main", "Sticky", "Late"].map(name => log_of(tab, name)) == ["10.0", "12.0", "8.0"]
}

test "only another batch that's in the water has a box, and a tick stays with its form" {
  tab = start_soak("10")
  rename(tab, "Main")
  add_batch(tab, "Sticky")
  choose(tab, "Main")
  expect tab.is_visible("Add reading") and not tab.is_visible("Also for")
  choose(tab, "Sticky")
  go(tab, "Soak")
  expect tab.is_visible("Start the soak") and not tab.is_visible("Also for")
  start(tab, "10")
  choose(tab, "Main")
  tab.click("Sticky")
  for name in ["Sticky", "Main"] { choose(tab, name) }
  expect boxes(tab) == "Sticky" and ticked(tab) == []
  drain(tab, "Sticky")
  expect boxes(tab) == "Main"
  choose(tab, "Main")
  expect tab.is_visible("Add reading") and not tab.is_visible("Also for")
}

test "a shared reading in practice leaves the real batches alone" {
  tab = start_both("10", "10")
  tab.click("+12 h")
  choose(tab, "Main")
  tab.click("Sticky")
  add_reading(tab, "20")
  tab.click("+12 h")
  expect listed(tab) == "Main 15.0 of 100 | Sticky 15.0 of 100"
  for step in ["Sticky", "Back to real time", "Leave practice"] { tab.click(step) }
  expect listed(tab) == "Main 0.0 of 100 | Sticky 0.0 of 100" and ticked(tab) == []
  expect log_of(tab, "Main") == "10.0" and log_of(tab, "Sticky") == "10.0"
}

test "a batch that another tab deletes loses its box, and the other tick stays" {
  tab = come_back(start_three("10", "10", "10"), 12h)
  for name in ["Sticky", "Late"] { tab.click(name) }
  other = open_tab("/")
  delete(other, "Sticky")
  expect boxes(tab) == "Late" and ticked(tab) == ["Late"]
  add_reading(tab, "14")
  expect tab.is_visible("Added 14.0 °C to Main and Late.")
  other.close()
  expect listed(come_back(tab, 12h)) == "Main 12.0 of 100 | Late 12.0 of 100"
}

test "a batch that another tab drains or sows loses its tick, even if it goes back in the water" {
  tab = come_back(start_both("10", "10"), 240h)
  tab.click("Sticky")
  other = open_tab("/")
  drain(other, "Sticky")
  if each(false, true) {
    go(other, "Sprout")
    other.click("I've sown it")
    expect boxes(tab) == ""
    other.click("Reopen Sticky")
  }

  expect boxes(tab) == ""
  wait(1m)
  go(other, "Soak")
  for step in ["I've drained the tub", "Yes, it's back in now"] { other.click(step) }
  expect boxes(tab) == "Sticky" and ticked(tab) == []
  add_reading(tab, "14")
  expect log_of(tab, "Main") == "14.0 | 10.0" and log_of(tab, "Sticky") == "10.0"
}

test "two tabs that share a reading with the same batch in one minute can't both succeed" {
  tab = come_back(start_three("10", "10", "10"), 12h)
  other = open_tab("/")
  choose(other, "Late")
  for it in [tab, other] { it.click("Sticky") }
  add_reading(other, "15")
  add_reading(tab, "12")
  expect shown(tab, ".problem").starts_with("Sticky already has")
  expect ["Main", "Sticky", "Late"].map(name => log_of(tab, name))
    == ["10.0", "15.0 | 10.0", "15.0 | 10.0"]
}

test "a tab that has missed another's save goes by that save, and enters nothing" {
  tab = come_back(start_three("10", "10", "10"), 12h)
  for name in ["Sticky", "Late"] { tab.click(name) }
  var shed = saved_shed(tab)
  is_deleted = each(false, true)
  reading = Reading { at: minute("2027-03-01T21:00"), celsius: 15.0 }
  shed.apply(if is_deleted { :delete(2) } else { :enter(2, :measure(reading)) })
  store(tab, save_of(shed), is_heard: false)
  add_reading(tab, "12")
  expect shown(tab, ".problem")
    == if is_deleted {
      "One of those batches has been sown or deleted in another tab, so none got the reading."
    } else {
      "Sticky already has a reading for that minute, so no batch got this one."
    }

  expect saved_text(tab) == save_of(shed)
  expect ticked(tab) == if is_deleted { ["Late"] } else { ["Sticky", "Late"] }
}

test "on a phone, a reading in the round leads to a form whose five boxes are all in view" {
  set_time_limit(2m)
  longest = "W".repeat(30)
  var tab = start_three("10", "10", "10")
  for name in [longest, "Red", "Black"] {
    add_batch(tab, name)
    start(tab, "10")
  }

  tab = come_back(tab, 12h)
  tab.resize(390, 800)
  choose_job(tab, 2, "Reading due")
  expect boxes(tab) == "Main | Late | {longest} | Red | Black"
  for part in ["#new-reading", "#also-for", "#take-reading .primary"] {
    expect is_in_view(tab, part, top: 48.0)
  }

  expect not tab.overflows_horizontally(css("html, #take-reading, #also-for, #also-for label"))
  tab.click(longest)
  add_reading(tab, "12")
  expect tab.is_visible("Added 12.0 °C to Sticky and {longest}.")
  expect not tab.overflows_horizontally(css("html, .toast"))
  choose_job(tab, 6, "Reading due")
  tab.click(longest)
  add_reading(tab, "12")
  expect shown(tab, ".problem").starts_with(longest)
  expect not tab.overflows_horizontally(css("html, #take-reading, .problem"))
}

test "a drained batch can share a forgotten reading, and gains nothing after its draining" {
  tab = come_back(start_both("10", "14"), 24h)
  drain(tab, "Main")
  tab.click("Sticky")
  add_earlier(tab, "16", "2027-03-01T21:00")
  expect listed(tab) == "Main 13.0 of 100 | Sticky 15.0 of 100"
  expect listed(come_back(tab, 24h)) == "Main 13.0 of 100 | Sticky 31.0 of 100"
}
