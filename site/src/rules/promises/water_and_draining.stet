// The promises about changing the water, and about the seed's time out of it. The page doesn't run
// this code.
import ../batch { Batch, Entry, after }
import ../readings { Reading }
import ../soak {
  DrySpell, Soak, drained_seed_gathers_nothing, is_possible_draining, is_possible_spell,
  same_pace_same_warmth,
}
import ../units { Minute }
import ./one_batch { after_all }

// Changing the water is always accepted, and the warmth is the same at every minute.
pub proof fn fresh_water_costs_no_warmth(batch: Batch, at: Minute, now: Minute) {
  claim after(batch, :change_water(at)) is some(fresh) and fresh.warmth(now) == batch.warmth(now)
}

// She ticks off draining. If the target was reached, sprouting opens at once and stays open. If it
// wasn't, no amount of waiting opens it.
pub proof fn draining_opens_sprouting_if_earned(batch: Batch, now: Minute, later: Minute) {
  require not batch.is_drained() and now <= later
  claim after(batch, :drain(now)) is some(ticked)
    and ticked.is_open(:sprout, later) == batch.is_warm_enough(now)

  if batch.soak is some(wet) and after(batch, :drain(now))?.soak is some(dry) {
    // The tick leaves the minutes before it as they were.
    same_pace_same_warmth(wet, dry, now)

    // The minutes after it add nothing.
    drained_seed_gathers_nothing(dry, now, later)
  }
}

// She ticks off draining at the wrong minute, makes any other entries, and then corrects it to one
// that's possible. That's accepted, and she has the very batch that a tick at that minute gives.
pub proof fn correcting_the_draining_is_ticking_on_time(
  batch: Batch,
  wrong: Minute,
  right: Minute,
  later: [Entry],
  now: Minute,
) {
  require not batch.is_drained() and batch.soak is not none
  require every entry in later { not moves_the_tick(entry) }
  claim if drained(batch, wrong, later) is some(mistaken)
      and drained(batch, right, later) is some(ideal) {
    mistaken.soak is some(soak)
      and if is_possible_draining(soak, right, now) {
        after(mistaken, :correct_drain(wrong, right, now)) == ideal
      }
  }

  if after(batch, :drain(wrong)) is some(slipped) and after(batch, :drain(right)) is some(careful) {
    tick_stays_the_difference(slipped, careful, wrong, right, later)
  }
}

// The same promise, of a spell with a wrong tick, a wrong untick or both.
pub proof fn correcting_a_spell_is_ticking_on_time(
  batch: Batch,
  wrong: DrySpell,
  right: DrySpell,
  during: [Entry],
  later: [Entry],
  now: Minute,
) {
  require not batch.is_drained() and batch.soak is not none
  require wrong.from < wrong.to and right.from < right.to
  require every entry in during { not moves_the_tick(entry) }
  require every entry in later { not is_about(entry, wrong) and not is_about(entry, right) }

  // Only a clock that has gone back can record the very same spell twice, and that's left out.
  require if drained(batch, wrong.from, during)?.soak is some(out) { not out.dry_spells.has(wrong) }
  claim if put_back(batch, wrong, during, later) is some(mistaken)
      and put_back(batch, right, during, later) is some(ideal) {
    mistaken.soak is some(soak)
      and if is_possible_spell(soak, wrong, right, now) {
        after(mistaken, :correct_spell(wrong, right, now)) == ideal
      }
  }

  if after(batch, :drain(wrong.from)) is some(slipped)
      and after(batch, :drain(right.from)) is some(careful) {
    tick_stays_the_difference(slipped, careful, wrong.from, right.from, during)
  }

  if drained(batch, wrong.from, during) is some(slipped)
      and after(slipped, :put_back(wrong.to)) is some(mistaken)
      and drained(batch, right.from, during) is some(careful)
      and after(careful, :put_back(right.to)) is some(ideal) {
    spell_stays_the_difference(mistaken, ideal, wrong, right, later)
  }
}

// Once she has said when the seed was out of the water, none of those minutes adds any warmth,
// whatever state a wrong clock has left the soak in.
pub proof fn dry_seed_gets_no_credit(batch: Batch, correction: Entry, minute: Minute) {
  claim if after(batch, correction)?.soak is some(soak) {
    match correction {
      :correct_drain(_, right, _) if right <= minute => soak.pace(minute) == 0
      :correct_spell(_, right, _) if right.from <= minute < right.to => soak.pace(minute) == 0
      else => true
    }
  }
}

// A reading from after the draining adds nothing, however long the seed stays out.
pub proof fn dry_reading_adds_nothing(batch: Batch, reading: Reading, now: Minute) {
  require batch.soak?.drained_at is some(at) and at <= reading.at
  claim if after(batch, :measure(reading)) is some(measured) {
    measured.warmth(now) == batch.warmth(now)
  }

  if batch.soak is some(was) and after(batch, :measure(reading))?.soak is some(soak) {
    same_pace_same_warmth(was, soak, now)
  }
}

// The promises end here. Next come the terms that they are stated in.

fn moves_the_tick(entry: Entry) -> Bool {
  entry is :undo_drain | :put_back(_) | :correct_drain(_, _, _)
}

fn is_about(entry: Entry, spell: DrySpell) -> Bool {
  entry is :correct_spell(seen, _, _) | :remove_spell(seen) and seen == spell
}

// The batch after she ticks off draining at this minute, and makes the `later` entries.
spec fn drained(batch: Batch, at: Minute, later: [Entry]) -> Batch? {
  after_all(try after(batch, :drain(at)), later)
}

// The same, if she ticks and unticks at the ends of this spell, with entries during it too.
spec fn put_back(batch: Batch, spell: DrySpell, during: [Entry], later: [Entry]) -> Batch? {
  after_all(try after(try drained(batch, spell.from, during), :put_back(spell.to)), later)
}

// The rest are lemmas, which only serve the proofs above.

// The batches are the same, but for when they were drained.
spec fn differ_in_tick(slipped: Batch, careful: Batch, wrong: Minute, right: Minute) -> Bool {
  slipped.soak is some(soak)
    and soak.drained_at == wrong
    and careful == Batch { ..slipped, soak: Soak { ..soak, drained_at: right } }
}

// Later entries add no other difference, so correcting the tick is all that it takes.
proof fn tick_stays_the_difference(
  slipped: Batch,
  careful: Batch,
  wrong: Minute,
  right: Minute,
  later: [Entry],
) {
  require differ_in_tick(slipped, careful, wrong, right)
  require every entry in later { not moves_the_tick(entry) }
  claim if after_all(slipped, later) is some(mistaken)
      and after_all(careful, later) is some(ideal) {
    differ_in_tick(mistaken, ideal, wrong, right)
  }

  if later.first() is some(entry)
      and after(slipped, entry) is some(mistaken)
      and after(careful, entry) is some(ideal) {
    tick_stays_the_difference(mistaken, ideal, wrong, right, later[1..])
  }
}

// The batches are the same, but that one has the spell `wrong` where the other has `right`.
spec fn differ_in_spell(slipped: Batch, careful: Batch, wrong: DrySpell, right: DrySpell) -> Bool {
  slipped.soak is some(soak)
    and careful.soak?.dry_spells is some(spells)
    and careful == Batch { ..slipped, soak: Soak { ..soak, dry_spells: spells } }
    and soak.dry_spells.find(wrong) is some(position)
    and spells.size == soak.dry_spells.size
    and every i in 0..spells.size {
      spells[i] == if i == position { right } else { soak.dry_spells[i] }
    }
}

// Later entries add no other difference, so correcting the spell is all that it takes.
proof fn spell_stays_the_difference(
  slipped: Batch,
  careful: Batch,
  wrong: DrySpell,
  right: DrySpell,
  later: [Entry],
) {
  require differ_in_spell(slipped, careful, wrong, right) and wrong.from < wrong.to
  require every entry in later { not is_about(entry, wrong) and not is_about(entry, right) }
  claim if after_all(slipped, later) is some(mistaken)
      and after_all(careful, later) is some(ideal) {
    differ_in_spell(mistaken, ideal, wrong, right)
  }

  if later.first() is some(entry)
      and after(slipped, entry) is some(mistaken)
      and after(careful, entry) is some(ideal) {
    one_entry_leaves_spell_the_difference(slipped, careful, wrong, right, entry)
    spell_stays_the_difference(mistaken, ideal, wrong, right, later[1..])
  }
}

// The step of that induction.
proof fn one_entry_leaves_spell_the_difference(
  slipped: Batch,
  careful: Batch,
  wrong: DrySpell,
  right: DrySpell,
  entry: Entry,
) {
  require differ_in_spell(slipped, careful, wrong, right) and wrong.from < wrong.to
  require not is_about(entry, wrong) and not is_about(entry, right)
  claim if after(slipped, entry) is some(mistaken) and after(careful, entry) is some(ideal) {
    differ_in_spell(mistaken, ideal, wrong, right)
  }
}
