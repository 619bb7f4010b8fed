// The rules of shared readings. Their page tests are views/adding_shared_readings.tests and
// views/correcting_shared_readings.tests.
import random
import ./batch { Batch }
import ./batch_id { Id }
import ./readings { Reading }
import ./refusal { Refusal }
import ./shed { Change, Shed }
import ./units { Celsius, Minute, day, degree_day }

// Batch 1 and those after it, whose soaks start at these minutes.
fn soaking_since(starts: [Minute]) -> Shed {
  var shed = Shed("1", Batch {})
  for i, at in starts {
    if i > 0 { shed.apply(:add("{i + 1}", none)) }
    shed.apply(:enter(i + 1, :start(Reading { at, celsius: 10.0 })))
  }

  shed
}

fn log_sizes(shed: Shed) -> List<Int> {
  shed.under_way.map(lot => lot.batch.soak?.readings.all.size else 0)
}

test "a shared reading reaches each chosen batch once, and no other" {
  var shed = soaking_since([0, 0, 0])
  shed.apply(:measure_together([3, 1, 3], Reading { at: day, celsius: 20.0 }))
  expect log_sizes(shed) == [2, 1, 2]
  expect shed.under_way.map(lot => lot.batch.warmth(2 * day) / degree_day) == [30, 20, 30]
}

test "a shared reading is refused for all, by the first in the round that can't take it" {
  var shed = soaking_since([0, 60, 120, 0])
  shed.apply(:add("5", none))
  shed.apply(:delete(4))
  before = copy shed
  refusals: List<(List<Id>, Minute, Refusal)> = [
    ([3, 2, 1], 59, :before_start_of("2")),
    ([3, 2, 1], 60, :time_taken_in("2")),
    ([3, 2, 1], 61, :before_start_of("3")),
    ([1, 5], 121, :before_start_of("5")),
    ([1, 4], 121, :one_has_gone),
  ]
  for (chosen, at, expected) in refusals {
    var refused: Refusal? = none
    shed.apply(:measure_together(chosen, Reading { at, celsius: 20.0 })) catch why { refused = why }
    expect refused == expected and shed == before
  }
}

// The rest is a plain model of readings that several tubs share. It has few tubs, minutes and
// temperatures, so that readings often clash, or are equal by chance.
const ids: List<Id> = [1, 2, 3, 4]

// `pick` chooses among the readings in that tub's log, after its first.
type Deed =
  | measure(tubs: List<Id>, at: Minute, celsius: Celsius)
  | correct(id: Id, pick: Int, at: Minute, celsius: Celsius)
  | remove(id: Id, pick: Int)
  | undo
  | sow(Id)
  | reopen(Id)

// Notes that were written by one press of a button have the same `press`.
data Note { at: Minute, celsius: Celsius, press: Int }

// Each tub's soak starts at the minute of its id.
data Tub { id: Id, notes: List<Note> = [], is_sown: Bool = false }

data Removal { from: Id, tubs: List<Id>, note: Note }

data Yard {
  tubs: List<Tub> = ids.map(id => Tub { id }),
  presses: Int = 0,
  removal: Removal? = none,
}

fn Yard.note(self, id: Id, pick: Int) -> Note? {
  notes = @tubs[id - 1].notes
  if notes.is_empty() or @tubs[id - 1].is_sown { none } else { notes[pick % notes.size] }
}

fn Yard.holders(self, note: Note) -> List<Id> {
  @tubs.filter(tub => not tub.is_sown and tub.notes.has(note)).map(tub => tub.id)
}

// The first of these tubs that can't take a reading at that minute.
fn Yard.objector(self, tubs: [Id], at: Minute) -> Id? {
  @tubs.first_where(
    tub => tubs.has(tub.id) and (at <= tub.id or tub.notes.any(note => note.at == at))
  )?.id
}

// Returns the tub that refuses it, if any.
fn Yard.record(edit self, deed: Deed) -> Id? {
  @presses += 1
  match deed {
    :measure(tubs, at, celsius) => {
      if @objector(tubs, at) is some(id) { return id }
      for id in tubs {
        @tubs[id - 1].notes.push(Note { at, celsius, press: @presses })
      }
    }
    :correct(from, pick, at, celsius) => {
      wrong = try @note(from, pick)
      tubs = @holders(wrong)
      if at != wrong.at and @objector(tubs, at) is some(id) { return id }
      var right = Note { ..wrong, at, celsius }

      // Readings that have parted stay apart, even if she makes them equal.
      if right != wrong and not @holders(right).is_empty() { right.press = @presses }
      for id in tubs {
        @tubs[id - 1].notes = @tubs[id - 1].notes.map(it => if it == wrong { right } else { it })
      }
    }
    :remove(from, pick) => {
      note = try @note(from, pick)
      tubs = @holders(note)
      for id in tubs { @tubs[id - 1].notes.retain(other => other != note) }
      @removal = Removal { from, tubs, note }
    }
    :undo => {
      removal = try @removal.take()
      if @tubs[removal.from - 1].is_sown { return removal.from }
      tubs = removal.tubs.filter(id => not @tubs[id - 1].is_sown)
      if @objector(tubs, removal.note.at) is some(id) { return id }
      for id in tubs { @tubs[id - 1].notes.push(removal.note) }
    }
    :sow(id) => @tubs[id - 1].is_sown = true
    :reopen(id) => @tubs[id - 1].is_sown = false
  }

  none
}

fn Yard.draw(self, edit rng: random.Rng) -> Deed {
  id = 1 + rng.below(4)
  at = 2 + rng.below(6)
  celsius: Celsius = if rng.below(2) == 0 { 20.0 } else { 30.0 }
  if @tubs[id - 1].is_sown { return :reopen(id) }
  match rng.below(9) {
    0 | 1 | 2 if @note(id, 0) is not none => :correct(id, rng.below(9), at, celsius)
    3 | 4 if @note(id, 0) is not none => :remove(id, rng.below(9))
    5 => :sow(id)
    6 if @removal is not none => :undo
    else => {
      others = @tubs.filter(tub => tub.id != id and not tub.is_sown and rng.below(3) > 0)
      :measure([id] + others.map(tub => tub.id), at, celsius)
    }
  }
}

// The readings of a tub after its first, whether it's under way or sown.
fn logged(shed: Shed, id: Id) -> List<Reading> {
  lot = shed.lot(id) else shed.past.first_where(sown => sown.lot.id == id)?.lot
  (lot?.batch.soak else panic("every tub is soaking")).readings.all[1..]
}

fn change_for(shed: Shed, deed: Deed, undo: Change?) -> Change {
  match deed {
    :measure([id], at, celsius) => :enter(id, :measure(Reading { at, celsius }))
    :measure(tubs, at, celsius) => :measure_together(tubs, Reading { at, celsius })
    :correct(id, pick, at, celsius) =>
      :enter(id, :correct(picked(shed, id, pick), Reading { at, celsius }))
    :remove(id, pick) => :enter(id, :remove_reading(picked(shed, id, pick)))
    :undo => undo else panic("an Undo is only drawn after a removal")
    :sow(id) => :sow(id, 20 * day)
    :reopen(id) => :reopen(id)
  }
}

fn picked(shed: Shed, id: Id, pick: Int) -> Reading {
  readings = logged(shed, id)
  readings[pick % readings.size]
}

// They're drained at their targets, so that any can be sown.
fn four_tubs() -> Shed {
  var shed = Shed("Tub 1", Batch {})
  for id in ids {
    if id > 1 { shed.apply(:add("Tub {id}", none)) }
    shed.apply(:enter(id, :start(Reading { at: id, celsius: 10.0 })))
    shed.apply(:enter(id, :drain(20 * day)))
  }

  shed
}

test "every tub's log agrees with a plain model in which a shared reading is one" (seed: u32) {
  var rng = random.new(seed), shed = four_tubs(), yard = Yard {}, undo: Change? = none
  for _ in 0..80 {
    deed = yard.draw(edit rng)
    change = change_for(shed, deed, undo)
    if change is :enter(id, :remove_reading(reading)) {
      undo = :restore_reading(id, shed.reached_by(change).map(lot => lot.id), reading)
    }

    var refusal: Refusal? = none
    shed.apply(change) catch why { refusal = why }
    objector = yard.record(deed)
    expect (refusal is none) == (objector is none)
    if refusal?.reason() is some(reason) and objector is some(id) and reason.contains("Tub") {
      expect reason.contains("Tub {id}")
    }

    for tub in yard.tubs {
      expect logged(shed, tub.id).map(it => (it.at, it.celsius))
        == tub.notes.map(it => (it.at, it.celsius))
    }
  }
}
