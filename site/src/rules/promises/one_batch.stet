// The promises about correcting a reading in one batch. The page doesn't run this code.
import ../batch { Batch, Entry, after }
import ../readings { Reading }

// She types a reading with the wrong temperature, time or both, makes any other entries, and then
// corrects it. The correction is accepted, and she has the very batch that she'd have had if she
// had typed it right and made those same entries.
pub proof fn correcting_is_typing_it_right(
  batch: Batch,
  wrong: Reading,
  right: Reading,
  later: [Entry],
) {
  require every entry in later { not is_about(entry, wrong) }
  claim if after(batch, typing(batch, wrong)) is some(slipped)
      and after_all(slipped, later) is some(mistaken)
      and after(batch, typing(batch, right)) is some(careful)
      and after_all(careful, later) is some(ideal) {
    after(mistaken, :correct(wrong, right)) == ideal
  }

  if after(batch, typing(batch, wrong)) is some(slipped)
      and after(batch, typing(batch, right)) is some(careful) {
    run_of_entries_keeps_batch_correctable(slipped, careful, wrong, right, later)
  }
}

// A correction can be mistyped too. Correcting that is the same as getting it right at once.
pub proof fn correcting_again_is_correcting_it_right(
  batch: Batch,
  typed: Reading,
  wrong: Reading,
  right: Reading,
  later: [Entry],
) {
  require batch.soak is not none and every entry in later { not is_about(entry, wrong) }
  claim if after(batch, :correct(typed, wrong)) is some(slipped)
      and after_all(slipped, later) is some(mistaken)
      and after(batch, :correct(typed, right)) is some(careful)
      and after_all(careful, later) is some(ideal) {
    after(mistaken, :correct(wrong, right)) == ideal
  }

  if after(batch, :correct(typed, wrong)) is some(slipped)
      and after(batch, :correct(typed, right)) is some(careful) {
    run_of_entries_keeps_batch_correctable(slipped, careful, wrong, right, later)
  }
}

// The promises end here. Next come the terms that they are stated in.

// The batch after these entries, or none if one is refused.
internal spec fn after_all(batch: Batch, entries: [Entry]) -> Batch? {
  first = entries.first() else return batch
  after_all(try after(batch, first), entries[1..])
}

// The entry for a new reading. The first one starts the soak.
internal fn typing(batch: Batch, reading: Reading) -> Entry {
  if batch.soak is none { :start(reading) } else { :measure(reading) }
}

// The entry corrects or removes the reading for that minute.
internal fn is_about(entry: Entry, reading: Reading) -> Bool {
  entry is :correct(seen, _) | :remove_reading(seen) and seen.at == reading.at
}

// The rest are lemmas, which only serve the proofs above.

// If the correction turns one batch into the other, it still does once both have had `later`.
proof fn run_of_entries_keeps_batch_correctable(
  slipped: Batch,
  careful: Batch,
  wrong: Reading,
  right: Reading,
  later: [Entry],
) {
  require slipped.soak is not none
  require after(slipped, :correct(wrong, right)) == careful
  require every entry in later { not is_about(entry, wrong) }
  claim if after_all(slipped, later) is some(mistaken)
      and after_all(careful, later) is some(ideal) {
    after(mistaken, :correct(wrong, right)) == ideal
  }

  if later.first() is some(entry)
      and after(slipped, entry) is some(mistaken)
      and after(careful, entry) is some(ideal) {
    one_entry_keeps_batch_correctable(slipped, careful, wrong, right, entry)
    run_of_entries_keeps_batch_correctable(mistaken, ideal, wrong, right, later[1..])
  }
}

// The step of that induction.
internal proof fn one_entry_keeps_batch_correctable(
  slipped: Batch,
  careful: Batch,
  wrong: Reading,
  right: Reading,
  entry: Entry,
) {
  require slipped.soak is not none
  require after(slipped, :correct(wrong, right)) == careful and not is_about(entry, wrong)
  claim if after(slipped, entry) is some(mistaken) and after(careful, entry) is some(ideal) {
    after(mistaken, :correct(wrong, right)) == ideal
  }
}

// If only the temperature is wrong, both batches take an entry or neither does. This spares the
// promises in several_batches.stet from having to assume so.
internal proof fn wrong_temperature_changes_no_refusal(
  slipped: Batch,
  careful: Batch,
  wrong: Reading,
  right: Reading,
  entry: Entry,
) {
  require wrong.at == right.at and not is_about(entry, wrong)
  require after(slipped, :correct(wrong, right)) == careful
  claim (after(slipped, entry) is none) == (after(careful, entry) is none)
}
