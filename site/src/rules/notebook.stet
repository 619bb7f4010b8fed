// What one tab has open. Skipping ahead in time works on a practice copy of the batch, so that seed
// in a real tub is never credited with warmth that it hasn't had.
import json { Json }
import ./batch { Batch, Entry, after }
import ./units { Minute, last_minute }

// All that the page saves, and its tabs share. It has no room for a practice run.
pub data Saved { real: Batch = Batch {} }
pub Saved is Json { removed = ["practice"] }

pub data Practice { batch: Batch, minutes_ahead: Size }

// Other files can't write these fields, so every change to one is covered by a claim below.
pub type Notebook { pub readonly real: Batch = Batch {}, pub readonly practice: Practice? = none }

pub fn Notebook.new(saved: Saved, practice: Practice?) -> Notebook {
  Notebook { real: saved.real, practice }
}

// The batch that's on show.
pub fn Notebook.batch(self) -> Batch {
  claim result == if @practice is some(practice) { practice.batch } else { @real }

  @practice?.batch else @real
}

pub fn Notebook.minutes_ahead(self) -> Size { @practice?.minutes_ahead else 0 }

// The time for the batch that's on show, when the device says `clock`.
pub fn Notebook.now(self, clock: Minute) -> Minute {
  claim result
    == if @practice is some(practice) {
      min(clock + practice.minutes_ahead, last_minute)
    } else {
      clock
    }

  min(clock + @minutes_ahead(), last_minute)
}

pub type Tub = real | practice

// Whose seed is calling for fresh water.
pub fn Notebook.calling_for_water(self, clock: Minute) -> Tub? {
  // Her real seed is heard on time, whatever is on show.
  claim (result == :real) == @real.needs_fresh_water(clock)
  claim if result != :real {
    (result == :practice) == @batch().needs_fresh_water(@now(clock))
  }

  if @real.needs_fresh_water(clock) { return :real }
  if @batch().needs_fresh_water(@now(clock)) { :practice } else { none }
}

pub fn Notebook.enter(edit self, entry: Entry) {
  claim if old @practice is not none { identical(@real, old @real) }

  // The batch on show takes the entry by its own rules, and stays on show at the same time of day.
  claim after(old @batch(), entry) == if succeeds { @batch() } else { none }
  claim (@practice is none) == (old @practice is none) and @minutes_ahead() == old @minutes_ahead()
  claim if fails { identical(self, old self) }

  // Changing the water never resets a soak, whether it's the real one or a practice copy.
  claim if entry is :change_water(_) | :undo_water_change(_) {
    succeeds and @real.soak == old @real.soak and @batch().soak == old @batch().soak
  }

  if edit @practice is some(practice) { practice.batch.enter(entry) } else { @real.enter(entry) }
}

// Clears the batch that's on show, but for its targets.
pub fn Notebook.start_over(edit self) {
  claim if old @practice is not none { identical(@real, old @real) }
  claim @batch() == Batch { targets: old @batch().targets }
  claim (@practice is none) == (old @practice is none) and @minutes_ahead() == old @minutes_ahead()

  fresh = Batch { targets: @batch().targets }
  if edit @practice is some(practice) { practice.batch = fresh } else { @real = fresh }
}

pub fn Notebook.skip_ahead(edit self, minutes: Size) {
  claim identical(@real, old @real) and @batch() == old @batch()
  claim @practice is not none and @minutes_ahead() == old @minutes_ahead() + minutes

  @practice = Practice { batch: @batch(), minutes_ahead: @minutes_ahead() + minutes }
}

pub fn Notebook.practice_on(edit self, example: Batch) {
  claim identical(@real, old @real)
  claim @practice is not none and @batch() == example and @minutes_ahead() == 0

  @practice = Practice { batch: example, minutes_ahead: 0 }
}

pub fn Notebook.end_practice(edit self) {
  claim @batch() == old @real and @minutes_ahead() == 0
  claim @practice is none

  @practice = none
}

test "what's entered after skipping ahead goes when the practice ends" {
  var notebook = Notebook {}
  notebook.enter(:tick(:mix_brine))
  notebook.skip_ahead(60)
  notebook.enter(:tick(:skim))
  notebook.skip_ahead(30)
  expect notebook.now(1000) == 1090 and notebook.batch().ticked == [:mix_brine, :skim]
  notebook.end_practice()
  expect notebook.now(1000) == 1000 and notebook.batch().ticked == [:mix_brine]
}
