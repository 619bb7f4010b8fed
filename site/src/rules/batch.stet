// One batch of seed, from floating to counting. It holds only what she has entered. Its warmth,
// its timers and which steps are open are all worked out from that.
import json { Json }
import time { Date }
import ./readings { Reading }
import ./sample { Sample }
import ./soak { DrySpell, Soak, is_possible_draining, is_possible_spell, minute_by_minute }
import ./steps { Chore, Step }
import ./targets { Targets }
import ./units { Minute, hour }

pub data Batch is Json {
  targets: Targets = Targets {},
  sowing_day: Date? = none,
  ticked: List<Chore> = [],
  soak: Soak? = none,
  water_changes: List<Minute> = [],
  samples: List<Sample> = [],
}

// Everything that she can tell the page about a batch. An entry that mends an old one holds all of
// that, as she saw it, because another tab may have changed it since.
pub type Entry =
  | set_targets(Targets)
  | plan_sowing(Date?)
  | tick(Chore)
  | untick(Chore)
  | start(Reading)
  | measure(Reading)
  | correct(wrong: Reading, right: Reading)
  | remove_reading(Reading)
  | change_water(at: Minute)
  | undo_water_change(at: Minute)
  | drain(at: Minute)
  | undo_drain
  | put_back(at: Minute)
  | correct_drain(wrong: Minute, right: Minute, now: Minute)
  | correct_spell(wrong: DrySpell, right: DrySpell, now: Minute)
  | remove_spell(DrySpell)
  | restore_spell(spell: DrySpell, before: Soak)
  | count(Sample)
  | remove_count(Sample)
  | restore_count(sample: Sample, position: Size)

// What she's mending is still as she saw it, and the new time is possible.
spec fn fits_dry_spells(soak: Soak, entry: Entry) -> Bool {
  match entry {
    :correct_drain(wrong, right, now) =>
      soak.drained_at == wrong and is_possible_draining(soak, right, now)
    :correct_spell(wrong, right, now) =>
      soak.dry_spells.has(wrong) and is_possible_spell(soak, wrong, right, now)
    :remove_spell(spell) => soak.dry_spells.has(spell)
    :restore_spell(spell, before) => (soak.drained_at == before.drained_at
        or spell.to <= (soak.drained_at else spell.to))
      and every other in soak.dry_spells {
        before.dry_spells.has(other) or other.to <= spell.from or spell.to <= other.from
      }
    else => true
  }
}

// This fails if the soak or its log of readings refuses the entry.
pub fn Batch.enter(edit self, entry: Entry) {
  claim if fails { identical(self, old self) }

  // Changing the water never resets the soak, or touches anything else.
  claim if entry is :change_water(_) | :undo_water_change(_) {
    succeeds and identical(self, Batch { ..old self, water_changes: @water_changes })
  }

  // Ticking off draining takes effect, and so do either way of unticking it and her corrections.
  // Nothing else moves the tick, or the times that the seed was out of the water.
  claim if succeeds and old @soak is some(was) {
    @soak is some(soak) and match entry {
      :drain(at) => soak == Soak { ..was, drained_at: was.drained_at else at }
      :undo_drain => soak == Soak { ..was, drained_at: none }
      :put_back(to) => soak == Soak { ..was, drained_at: none, dry_spells: soak.dry_spells }
        and if was.drained_at is some(from) and from < to {
          soak.dry_spells == was.dry_spells + [DrySpell { from, to }]
        } else {
          soak.dry_spells == was.dry_spells
        }
      :correct_drain(_, right, _) => soak == Soak { ..was, drained_at: right }
      :correct_spell(wrong, right, _) => soak == Soak { ..was, dry_spells: soak.dry_spells }
        and was.dry_spells.find(wrong) is some(i)
        and soak.dry_spells == was.dry_spells[..i] + [right] + was.dry_spells[i + 1..]
      :remove_spell(spell) => soak == Soak { ..was, dry_spells: soak.dry_spells }
        and is_permutation(soak.dry_spells + [spell], was.dry_spells)
      :restore_spell(spell, _) => soak == Soak { ..was, dry_spells: soak.dry_spells }
        and soak.dry_spells == was.dry_spells + [spell]
      :measure(_) | :correct(_, _) | :remove_reading(_) => soak
        == Soak { ..was, readings: soak.readings }
      else => soak == was
    }
  }

  // The log holds what she typed, and loses only the very reading that she meant it to.
  claim if old @soak is none {
    if entry is :start(first) {
      @soak is some(soak)
        and soak.readings.all == [first]
        and soak.dry_spells.is_empty()
        and soak.drained_at is none
    } else {
      @soak is none
    }
  }

  claim if succeeds and old @soak is some(was) and @soak is some(soak) {
    match entry {
      :measure(reading) => soak.readings.all == was.readings.all + [reading]
      :correct(wrong, right) =>
        soak.readings.all == was.readings.all.map(it => if it == wrong { right } else { it })
      :remove_reading(reading) => soak.readings.all.size == was.readings.all.size - 1
        and every other in was.readings.all { soak.readings.all.has(other) == (other != reading) }
      else => true
    }
  }

  // Only a soak can refuse an entry, and never one that fits it.
  claim succeeds or old @soak is not none
  claim if fails and old @soak is some(was) {
    log = was.readings
    match entry {
      :measure(reading) => reading.at < log.start() or log.position(reading.at) is not none
      :remove_reading(reading) => reading.at == log.start() or not log.all.has(reading)
      :correct(wrong, right) => not log.all.has(wrong) or any other in log.all {
        other.at != wrong.at
          and if wrong.at == log.start() {
            other.at <= right.at
          } else {
            other.at == right.at or right.at < log.start()
          }
      }
      else => not fits_dry_spells(was, entry)
    }
  }

  claim if succeeds and old @soak is some(was) { fits_dry_spells(was, entry) }

  // Each other part of the batch follows its own entries, and no others.
  claim @targets == if entry is :set_targets(targets) { targets } else { old @targets }
  claim @sowing_day == if entry is :plan_sowing(date) { date } else { old @sowing_day }
  claim every chore: Chore {
    @ticked.has(chore)
      == (entry == :tick(chore) or (old @ticked.has(chore) and entry != :untick(chore)))
  }

  claim match entry {
    :change_water(at) => @water_changes == old @water_changes + [at]
    :undo_water_change(at) if old @water_changes.has(at) =>
      is_permutation(@water_changes + [at], old @water_changes)
    else => @water_changes == old @water_changes
  }

  claim match entry {
    :count(sample) => @samples == (old @samples).filter(other => other != sample) + [sample]
    :remove_count(sample) => @samples == (old @samples).filter(other => other != sample)
    :restore_count(sample, position) if not old @samples.has(sample) => {
      place = min(position, old @samples.size)
      @samples == (old @samples)[..place] + [sample] + (old @samples)[place..]
    }
    else => @samples == old @samples
  }

  match entry {
    :set_targets(targets) => @targets = targets
    :plan_sowing(date) => @sowing_day = date
    :tick(chore) => if not @ticked.has(chore) { @ticked.push(chore) }
    :untick(chore) => @ticked.retain(other => other != chore)
    :start(first) => if @soak is none { @soak = Soak(first) }
    :measure(reading) => if edit @soak is some(soak) { soak.readings.add(reading) }
    :correct(wrong, right) => if edit @soak is some(soak) { soak.readings.correct(wrong, right) }
    :remove_reading(reading) => if edit @soak is some(soak) { soak.readings.remove(reading) }
    :change_water(at) => @water_changes.push(at)
    :undo_water_change(at) => if @water_changes.find(at) is some(i) { _ = @water_changes.remove(i) }
    :drain(at) => if edit @soak is some(soak) { soak.drain(at) }
    :undo_drain => if edit @soak is some(soak) { soak.drained_at = none }
    :put_back(at) => if edit @soak is some(soak) { soak.put_back(at) }
    :correct_drain(wrong, right, now) => if edit @soak is some(soak) {
      soak.correct_drain(wrong, right, now)
    }
    :correct_spell(wrong, right, now) => if edit @soak is some(soak) {
      soak.correct_spell(wrong, right, now)
    }
    :remove_spell(spell) => if edit @soak is some(soak) { soak.remove_spell(spell) }
    :restore_spell(spell, before) => if edit @soak is some(soak) {
      soak.restore_spell(spell, before)
    }
    :count(sample) => @samples = @samples.filter(other => other != sample) + [sample]
    :remove_count(sample) => @samples.retain(other => other != sample)
    :restore_count(sample, position) => if not @samples.has(sample) {
      @samples.insert(min(position, @samples.size), sample)
    }
  }
}

// The batch after an entry, or none if that's refused.
pub fn after(take batch: Batch, entry: Entry) -> Batch? {
  batch.enter(entry) catch _ { return none }
  batch
}

pub fn Batch.warmth(self, now: Minute) -> Int {
  claim result == if @soak is some(soak) { minute_by_minute(soak, soak.start(), now) } else { 0 }

  @soak?.warmth(now) else 0
}

pub fn Batch.is_warm_enough(self, now: Minute) -> Bool {
  claim result == (@warmth(now) >= @targets.degree_days * 10 * 24 * 60)

  @warmth(now) >= @targets.warmth()
}

// How far the grain has swollen, in percent. At 100 it asks to be drained.
pub fn Batch.swelling(self, now: Minute) -> Int {
  claim 0 <= result <= 100 and (result == 100) == @is_warm_enough(now)
  claim if result < 100 {
    result * @targets.warmth() <= @warmth(now) * 100 < (result + 1) * @targets.warmth()
  }

  min(100, @warmth(now) * 100 / @targets.warmth())
}

pub fn Batch.is_drained(self) -> Bool {
  claim result == (@soak is some(soak) and soak.drained_at is not none)

  @soak is some(soak) and soak.is_drained()
}

pub fn Batch.is_sprouting_open(self, now: Minute) -> Bool {
  claim result
    == (@soak is some(soak)
      and soak.drained_at is not none
      and minute_by_minute(soak, soak.start(), now) >= @targets.degree_days * 10 * 24 * 60)

  @is_warm_enough(now) and @is_drained()
}

// The seed gets fresh water when it goes in, at each change, and each time that it's put back.
spec fn got_fresh_water(batch: Batch, at: Int) -> Bool {
  batch.soak is some(soak)
    and (at == soak.start()
      or batch.water_changes.any(change => change == at)
      or soak.dry_spells.any(spell => spell.to == at))
}

// The second timer. It runs by the clock from the last fresh water, while the seed is in the tub.
// A change that's dated after `now` came from a wrong clock, and mustn't silence it.
pub fn Batch.fresh_water_due(self, now: Minute) -> Int? {
  spec interval = @targets.water_hours * 60
  claim (result is none) == (@soak is none or @is_drained())
  claim if result is some(due) {
    got_fresh_water(self, due - interval) and every at in 0..=now {
      if got_fresh_water(self, at) { due >= at + interval }
    }
  }

  // Seed that's in the tub is never more than one interval from a call for fresh water.
  claim if result is some(due) and @soak is some(soak) and soak.start() <= now {
    due <= now + interval
  }

  soak = try @soak
  if soak.is_drained() { return none }
  changed = @water_changes.filter(at => at <= now).max() else 0
  put_back = soak.dry_spells.map(spell => spell.to).filter(at => at <= now).max() else 0
  max(soak.start(), max(changed, put_back)) + @targets.water_hours * hour
}

pub fn Batch.needs_fresh_water(self, now: Minute) -> Bool {
  claim result
    == (@soak is some(soak)
      and soak.start() <= now
      and not @is_drained()
      and every ago in 0..@targets.water_hours * 60 { not got_fresh_water(self, now - ago) })

  @fresh_water_due(now) is some(due) and due <= now
}

// The count that the advice to sow or wait goes by. One from before a second soaking is out of
// date.
pub fn Batch.latest_sample(self) -> Sample? {
  claim if result is not none { result == @samples.last() }
  claim (result is not none)
    == (@samples.last() is some(last) and @soak?.drained_at is some(drained) and drained <= last.at)

  sample = try @samples.last()
  drained = try (try @soak).drained_at
  if sample.at >= drained { sample } else { none }
}

// Whether her latest count says to wait.
pub fn Batch.is_count_short(self) -> Bool {
  claim result
    == (@latest_sample() is some(sample)
      and sample.sprouted * 100 < @targets.sprouted_percent * sample.grains)

  @latest_sample() is some(sample) and not sample.says_sow(@targets.sprouted_percent)
}

// Whether her latest count says to sow.
pub fn Batch.is_count_good(self) -> Bool {
  claim result == (@latest_sample() is not none and not @is_count_short())

  @latest_sample() is some(sample) and sample.says_sow(@targets.sprouted_percent)
}

// The page locks its steps by this.
pub fn Batch.is_open(self, step: Step, now: Minute) -> Bool {
  claim result == match step {
    :float | :rinse | :soak => true
    :sprout | :count => @is_warm_enough(now) and @is_drained()
  }

  step is :float | :rinse | :soak or @is_sprouting_open(now)
}

pub fn Batch.is_done(self, step: Step, now: Minute) -> Bool {
  // No step from the soak on is marked as done before it's earned.
  claim if step is :soak | :sprout | :count {
    result
      == (@is_sprouting_open(now)
        and (step == :soak or @latest_sample() is not none)
        and (step != :count or not @is_count_short()))
  }

  if not @is_open(step, now) { return false }
  match step {
    :float | :rinse => step.chores().all(chore => @ticked.has(chore))
    :soak => @is_sprouting_open(now)
    :sprout => @latest_sample() is not none
    :count => @is_count_good()
  }
}

// The step to show her when she comes back.
pub fn Batch.current_step(self, now: Minute) -> Step {
  claim @is_open(result, now)

  // While her seed is soaking, she comes back to its timers.
  claim if @soak is not none and not @is_sprouting_open(now) { result == :soak }

  if @is_sprouting_open(now) {
    return if @latest_sample() is none { :sprout } else { :count }
  }

  if @soak is not none or @is_done(:rinse, now) { return :soak }
  if @is_done(:float, now) { :rinse } else { :float }
}
