import random
import test_tabs { BrowserTab, css, open_tab }
import ./helpers {
  add_earlier, add_reading, come_back, correct_to, go, listed, practice_and_leave, shown,
  start_soak, steps_marked,
}
import ./rules/batch { Batch }
import ./rules/readings { Reading }
import ./saves { minute, open_on, store }

with test_tabs

test "a batch that's named in practice can't be added to the real ones" {
  tab = start_soak("10")
  tab.click("+1 h")
  tab.click("New batch")
  expect tab.screen().contains("[Back to real time, disabled]")
  other = practice_and_leave()
  tab.type("Name", "Sticky")
  tab.click("Add batch")
  expect listed(other) == "Batch 1 0.0 of 100"
  expect shown(tab, "h2") == "Float off the empty grains" and other.is_visible("Add reading")
}

test "she's told if her saved batches can't be read" {
  tab = open_tab("/")
  store(tab, `{"real": {"soak": {"readings": {"all": []}}}}`)
  tab.reload()
  expect shown(tab, ".alert").starts_with("Your saved batches couldn't be read")
}

test "nothing is cut off, on a phone or a laptop" {
  set_time_limit(2m)
  tab = open_tab("/")
  tab.resize(each(360, 1280), 760)
  tab.click("Peek at an example soak")
  expect not tab.overflows_horizontally(css("html, #log, #log div:has(> table), #log td"))
  for button in ["To the target", "I've drained the tub", "On to sprouting", "Count a sample"] {
    tab.click(button)
    expect not tab.overflows_horizontally(css("html, .panel"))
  }
}

test "no amount of poking about breaks the page" {
  set_time_limit(3m)
  tab = open_tab("/")
  tab.click("Peek at an example soak")
  tab.run_random_steps(80)
}

test "two months of readings in cold water still add up" {
  now = minute("2027-03-01T09:00")
  var batch = Batch {}
  for i in 0..120 {
    reading = Reading { at: now - (120 - i) * 12 * 60, celsius: 1.5 }
    batch.enter(if i == 0 { :start(reading) } else { :measure(reading) })
  }

  tab = open_on(batch)
  expect shown(tab, "#warmth") == "90.0 of 100 degree-days"
  expect shown(tab, "#plan h3") == "About 6 days 16 h of soaking to go"
}

type Warmth = Int where 0 <= it <= 45

type Visit =
  | look
  | measure(Warmth)
  | remember(Warmth)
  | correct(back: u8, right: Warmth)
  | change_water
  | toggle_drain
  | toggle_drain_late

// A plain model of the brief, in half days, which shares no code with the rules.
data Tub {
  half_days: Int = 0,
  readings: List<(Int, Warmth)> = [(0, 40)],
  // The half days that the seed spent in the water.
  soaked: List<Int> = [],
  last_fresh: Int = 0,
  last_toggled: Int = 0,
  is_drained: Bool = false,
}

fn Tub.wait_half_a_day(edit self) {
  if not @is_drained { @soaked.push(@half_days) }
  @half_days += 1
}

fn Tub.last_visit(self) -> Text {
  then = @half_days - 1
  "2027-03-{(1 + then / 2).zero_pad(2)}T{if then % 2 == 0 { "09" } else { "21" }}:00"
}

fn Tub.toggle(edit self, tab: BrowserTab, as_of: Int) {
  tab.click("I've drained the tub")
  if @is_drained { tab.click("Yes, it's back in now") }
  @is_drained = not @is_drained
  (@last_fresh, @last_toggled) = (as_of, as_of)
}

// Does the same on the page and in the model.
fn Tub.attend(edit self, tab: BrowserTab, visit: Visit) {
  match visit {
    :look => {}
    :measure(celsius) => {
      add_reading(tab, "{celsius}")
      @readings.push((@half_days, celsius))
    }
    :remember(celsius) => if @readings.all(reading => reading.0 < @half_days - 1) {
      add_earlier(tab, "{celsius}", @last_visit())
      @readings.push((@half_days - 1, celsius))
    }
    :correct(back, right) => {
      // The log's first page has the last six.
      edit reading = @readings[@readings.size - 1 - Int(back) % min(6, @readings.size)]
      half = if reading.0 % 2 == 0 { "AM" } else { "PM" }
      tab.click(css("#log button[aria-label*='Mar {1 + reading.0 / 2},'][aria-label$={half}]"))
      correct_to(tab, "{right}")
      reading.1 = right
    }
    :change_water => if not @is_drained {
      tab.click("I changed the water")
      @last_fresh = @half_days
    }
    :toggle_drain => @toggle(tab, as_of: @half_days)
    // She really did it at her last visit, and corrects the time to say so.
    :toggle_drain_late => if not @is_drained or @last_toggled < @half_days - 1 {
      @toggle(tab, as_of: @half_days - 1)
      tab.click(css("#dry-spells li:first-child button"))
      tab.type(css(if @is_drained { "#drained-at" } else { "#put-back-at" }), @last_visit())
      tab.click("Save correction")
      if @is_drained { _ = @soaked.pop() } else { @soaked.push(@half_days - 1) }
    }
  }
}

fn Tub.temperature(self, half_day: Int) -> Int {
  @readings.last_where(reading => reading.0 <= half_day)?.1 else panic("before the first reading")
}

fn Tub.compare_with(self, tab: BrowserTab) {
  tenths = @soaked.sum(half_day => @temperature(half_day) * 5)
  expect shown(tab, "#warmth") == "{tenths / 10}.{tenths % 10} of 100 degree-days"
  is_open = tenths >= 1000 and @is_drained
  expect steps_marked(tab, "Locked") == if is_open { "" } else { "Sprout | Count" }
  expect tab.is_visible("On to sprouting") == is_open
  expect tab.is_visible("Time for fresh water!")
    == (not @is_drained and @half_days - @last_fresh >= 2)
  expect tab.is_visible("Time for a reading")
    == (not @is_drained and @readings.all(reading => reading.0 < @half_days))
  for step in ["Sprout", "Count"] {
    go(tab, step)
    expect tab.is_visible("The soak comes first") == not is_open
  }
}

fn play(visits: [Visit], is_practice: Bool) {
  var tab = start_soak("40"), tub = Tub {}
  for visit in visits {
    if is_practice { tab.click("+12 h") } else { tab = come_back(tab, 12h) }
    tub.wait_half_a_day()
    go(tab, "Soak")
    tub.attend(tab, visit)
    tub.compare_with(tab)
  }
}

// A session takes seconds, so this draws a few from seeds, and not hundreds as parameters.
test "the page agrees with a plain model" {
  set_time_limit(3m)
  seed = each(0..6)
  var rng = random.new(seed)

  // The first day and a half brings the target within reach of a few visits.
  var visits: List<Visit> = [:look, :look, :look]
  for _ in 0..3 {
    var round: List<Visit> = [
      :look,
      :measure(rng.below(46)),
      :remember(rng.below(46)),
      :correct(u8(rng.below(6)), rng.below(46)),
      :change_water,
      :toggle_drain,
      :toggle_drain_late,
    ]
    rng.shuffle(edit round)
    visits += round
  }

  play(visits, is_practice: seed % 2 == 1)
}

test "a soak that's drained early, put back and corrected opens just at its target" {
  set_time_limit(2m)
  visits: List<Visit> = [
    :measure(4), :change_water, :toggle_drain, :look, :toggle_drain, :look, :toggle_drain,
    :correct(0, 40), :correct(1, 39),
  ]
  play(visits, is_practice: each(false, true))
}
