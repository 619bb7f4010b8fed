// The promises that compare one history of a batch with another. The page doesn't run this code.
import ./batch { Batch, Entry, after }
import ./readings { Reading }
import ./soak { drained_seed_gathers_nothing, same_pace_same_warmth }
import ./units { Minute }

spec fn after_all(batch: Batch, entries: [Entry]) -> Batch? {
  first = entries.first() else return batch
  after_all(try after(batch, first), entries[1..])
}

// The entry for a new reading. The first one starts the soak.
fn typing(batch: Batch, reading: Reading) -> Entry {
  if batch.soak is none { :start(reading) } else { :measure(reading) }
}

fn is_about(entry: Entry, reading: Reading) -> Bool {
  entry is :correct(at, _) | :remove_reading(at) and at == reading.at
}

// She types a reading with the wrong temperature, time or both, makes any other entries, and then
// corrects it. The correction is accepted, and she has the very batch that she'd have had if she
// had typed it right and made those same entries.
pub proof fn correcting_is_typing_it_right(
  batch: Batch,
  wrong: Reading,
  right: Reading,
  later: [Entry],
) {
  require every entry in later { not is_about(entry, wrong) }
  claim if after(batch, typing(batch, wrong)) is some(slipped)
      and after_all(slipped, later) is some(mistaken)
      and after(batch, typing(batch, right)) is some(careful)
      and after_all(careful, later) is some(ideal) {
    after(mistaken, :correct(wrong.at, right)) == ideal
  }

  if after(batch, typing(batch, wrong)) is some(slipped)
      and after(batch, typing(batch, right)) is some(careful) {
    stays_correctable(slipped, careful, wrong, right, later)
  }
}

proof fn stays_correctable(
  slipped: Batch,
  careful: Batch,
  wrong: Reading,
  right: Reading,
  later: [Entry],
) {
  require slipped.soak is not none
  require after(slipped, :correct(wrong.at, right)) == careful
  require every entry in later { not is_about(entry, wrong) }
  claim if after_all(slipped, later) is some(mistaken)
      and after_all(careful, later) is some(ideal) {
    after(mistaken, :correct(wrong.at, right)) == ideal
  }

  if later.first() is some(entry)
      and after(slipped, entry) is some(mistaken)
      and after(careful, entry) is some(ideal) {
    survives_entry(slipped, careful, wrong, right, entry)
    stays_correctable(mistaken, ideal, wrong, right, later[1..])
  }
}

proof fn survives_entry(
  slipped: Batch,
  careful: Batch,
  wrong: Reading,
  right: Reading,
  entry: Entry,
) {
  require slipped.soak is not none
  require after(slipped, :correct(wrong.at, right)) == careful and not is_about(entry, wrong)
  claim if after(slipped, entry) is some(mistaken) and after(careful, entry) is some(ideal) {
    after(mistaken, :correct(wrong.at, right)) == ideal
  }
}

pub proof fn fresh_water_costs_no_warmth(batch: Batch, at: Minute, now: Minute) {
  claim after(batch, :change_water(at)) is some(fresh) and fresh.warmth(now) == batch.warmth(now)
}

// She ticks off draining. If the target was reached, sprouting opens at once and stays open. If it
// wasn't, no amount of waiting opens it.
pub proof fn draining_opens_sprouting_if_earned(batch: Batch, now: Minute, later: Minute) {
  require not batch.is_drained() and now <= later
  claim after(batch, :drain(now)) is some(ticked)
    and ticked.is_open(:sprout, later) == batch.is_warm_enough(now)

  if batch.soak is some(wet) and after(batch, :drain(now))?.soak is some(dry) {
    same_pace_same_warmth(wet, dry, now)
    drained_seed_gathers_nothing(dry, now, later)
  }
}
