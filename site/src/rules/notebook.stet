// What one tab has open. Skipping ahead in time works on a practice copy of the batches, so that
// seed in a real tub is never credited with warmth that it hasn't had.
import json { Json }
import ./batch { Batch }
import ./batch_id { Id, first_id }
import ./sharing { is_logged, with_new_mark }
import ./shed { Change, Shed, is_accepted, reaches_just_its_own }
import ./units { Minute, last_minute }

const first_name = "Batch 1"

// All that the page saves, and its tabs share. It has no room for a practice run.
pub data Saved { real: Shed }

pub Saved is Json {
  is_saved = true
  version = 2
  fn upgrade(take old: SavedV1) -> Saved { Saved { real: Shed(first_name, old.real) } }
}

// This is from when the page had only one batch.
data SavedV1 { real: Batch = Batch {} }
pub SavedV1 is Json { removed = ["practice"] }

pub fn first_visit() -> Saved { Saved { real: Shed(first_name, Batch {}) } }

pub data Practice { shed: Shed, minutes_ahead: Size }

// Other files can't write these fields, so every change to one is covered by a claim below.
pub type Notebook { pub readonly real: Shed, pub readonly practice: Practice? }

pub fn Notebook.new(saved: Saved, practice: Practice?) -> Notebook {
  Notebook { real: saved.real, practice }
}

// The batches that the page lists.
pub fn Notebook.shed(self) -> read Shed {
  claim result == if @practice is some(practice) { practice.shed } else { @real }

  if @practice is some(practice) { practice.shed } else { @real }
}

// One of those, if it's under way.
pub fn Notebook.batch(self, id: Id) -> Batch? { @shed().lot(id)?.batch }

pub fn Notebook.minutes_ahead(self) -> Size { @practice?.minutes_ahead else 0 }

// The time for all of those batches, when the device says `clock`.
pub fn Notebook.now(self, clock: Minute) -> Minute {
  claim result
    == if @practice is some(practice) {
      min(clock + practice.minutes_ahead, last_minute)
    } else {
      clock
    }

  min(clock + @minutes_ahead(), last_minute)
}

// The names of the batches that are calling for fresh water.
pub data Calls { real: List<Text>, practice: List<Text> }

fn thirsty(shed: Shed, now: Minute) -> List<Text> {
  shed.under_way.filter(lot => lot.batch.needs_fresh_water(now)).map(lot => lot.name)
}

spec fn is_calling(shed: Shed, name: Text, now: Minute) -> Bool {
  any lot in shed.under_way { lot.name == name and lot.batch.needs_fresh_water(now) }
}

pub fn Notebook.calling_for_water(self, clock: Minute) -> Calls {
  // Her real seed is heard on time, whatever is on show.
  claim every name: Text { result.real.has(name) == is_calling(@real, name, clock) }
  claim every name: Text {
    result.practice.has(name) == (@practice is not none and is_calling(@shed(), name, @now(clock)))
  }

  Calls {
    real: thirsty(@real, clock),
    practice: if @practice is none { [] } else { thirsty(@shed(), @now(clock)) },
  }
}

pub fn Notebook.apply(edit self, change: Change) {
  claim if old @practice is not none { identical(@real, old @real) }
  claim (@practice is none) == (old @practice is none) and @minutes_ahead() == old @minutes_ahead()
  claim if fails { identical(self, old self) }

  // Each batch that an entry is made for takes it by its own rules, or else none does.
  claim if old @shed().entry_given_by(change) is some(entry) {
    succeeds == is_accepted(old @shed(), change, entry)
      and (fails or reaches_just_its_own(old @shed(), change, entry, @shed()))
  }

  // A shared reading is in the log of every batch that she chose, unless it's refused and nothing
  // changes. It never reaches a batch that she didn't choose.
  claim if change is :measure_together(ids, reading) {
    every id: Id {
      if succeeds and ids.has(id) {
        @batch(id) is some(batch) and is_logged(batch, with_new_mark(old @shed(), ids, reading))
      } else {
        @shed().lot(id) == old @shed().lot(id)
      }
    }
  }

  // Changing the water never resets a soak, whether it's a real one or a practice copy.
  claim if change is :enter(id, :change_water(_) | :undo_water_change(_))
      and old @batch(id) is not none {
    succeeds and every each: Id {
      @real.lot(each)?.batch.soak == old @real.lot(each)?.batch.soak
        and @batch(each)?.soak == old @batch(each)?.soak
    }
  }

  if edit @practice is some(practice) { practice.shed.apply(change) } else { @real.apply(change) }
}

pub fn Notebook.skip_ahead(edit self, minutes: Size) {
  claim identical(@real, old @real) and @shed() == old @shed()
  claim @practice is not none and @minutes_ahead() == old @minutes_ahead() + minutes

  @practice = Practice { shed: @shed(), minutes_ahead: @minutes_ahead() + minutes }
}

pub fn Notebook.practice_on(edit self, example: Batch) {
  claim identical(@real, old @real)
  claim @practice is not none and @batch(first_id) == example and @minutes_ahead() == 0
  claim @shed().under_way.size == 1 and @shed().past.is_empty()

  @practice = Practice { shed: Shed("Example", example), minutes_ahead: 0 }
}

pub fn Notebook.end_practice(edit self) {
  claim @shed() == old @real and @minutes_ahead() == 0
  claim @practice is none

  @practice = none
}

test "what's entered after skipping ahead goes when the practice ends" {
  var notebook = Notebook(first_visit(), none)
  notebook.apply(:enter(first_id, :tick(:mix_brine)))
  notebook.skip_ahead(60)
  notebook.apply(:enter(first_id, :tick(:skim)))
  notebook.skip_ahead(30)
  expect notebook.now(1000) == 1090 and notebook.batch(first_id)?.ticked == [:mix_brine, :skim]
  notebook.end_practice()
  expect notebook.now(1000) == 1000 and notebook.batch(first_id)?.ticked == [:mix_brine]
}
