// The promises about correcting when the seed was drained or put back. The page doesn't run this
// code.
import ./batch { Batch, Entry, after }
import ./promises { after_all }
import ./soak { DrySpell, is_possible_draining, is_possible_spell }
import ./units { Minute }

fn moves_the_tick(entry: Entry) -> Bool {
  entry is :undo_drain | :put_back(_) | :correct_drain(_, _, _)
}

fn is_about(entry: Entry, spell: DrySpell) -> Bool {
  entry is :correct_spell(seen, _, _) | :remove_spell(seen) and seen == spell
}

// The batch after she ticks off draining at this minute, and makes the `later` entries.
spec fn drained(batch: Batch, at: Minute, later: [Entry]) -> Batch? {
  after_all(try after(batch, :drain(at)), later)
}

// The same, if she ticks and unticks at the ends of this spell, with entries during it too.
spec fn put_back(batch: Batch, spell: DrySpell, during: [Entry], later: [Entry]) -> Batch? {
  after_all(try after(try drained(batch, spell.from, during), :put_back(spell.to)), later)
}

// She ticks off draining at the wrong minute, makes any other entries, and then corrects it to one
// that's possible. That's accepted, and she has the very batch that a tick at that minute gives.
pub proof fn correcting_the_draining_is_ticking_on_time(
  batch: Batch,
  wrong: Minute,
  right: Minute,
  later: [Entry],
  now: Minute,
) {
  require not batch.is_drained() and batch.soak is not none
  require every entry in later { not moves_the_tick(entry) }
  claim if drained(batch, wrong, later) is some(mistaken)
      and drained(batch, right, later) is some(ideal) {
    mistaken.soak is some(soak)
      and if is_possible_draining(soak, right, now) {
        after(mistaken, :correct_drain(wrong, right, now)) == ideal
      }
  }
}

// The same, for a spell with a wrong tick, a wrong untick or both.
pub proof fn correcting_a_spell_is_ticking_on_time(
  batch: Batch,
  wrong: DrySpell,
  right: DrySpell,
  during: [Entry],
  later: [Entry],
  now: Minute,
) {
  require not batch.is_drained() and batch.soak is not none
  require wrong.from < wrong.to and right.from < right.to
  require every entry in during { not moves_the_tick(entry) }
  require every entry in later { not is_about(entry, wrong) and not is_about(entry, right) }

  // Only a clock that has gone back can record the very same spell twice, and that's left out.
  require if drained(batch, wrong.from, during)?.soak is some(out) { not out.dry_spells.has(wrong) }
  claim if put_back(batch, wrong, during, later) is some(mistaken)
      and put_back(batch, right, during, later) is some(ideal) {
    mistaken.soak is some(soak)
      and if is_possible_spell(soak, wrong, right, now) {
        after(mistaken, :correct_spell(wrong, right, now)) == ideal
      }
  }
}
