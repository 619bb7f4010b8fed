// The promises that compare one history of a batch with another. The page doesn't run this code.
import ./batch { Batch, Entry, after }
import ./notebook { Notebook }
import ./readings { Reading }
import ./shed { Change, Id }
import ./soak { drained_seed_gathers_nothing, same_pace_same_warmth }
import ./units { Minute }

pub spec fn after_all(batch: Batch, entries: [Entry]) -> Batch? {
  first = entries.first() else return batch
  after_all(try after(batch, first), entries[1..])
}

// The entry for a new reading. The first one starts the soak.
fn typing(batch: Batch, reading: Reading) -> Entry {
  if batch.soak is none { :start(reading) } else { :measure(reading) }
}

fn is_about(entry: Entry, reading: Reading) -> Bool {
  entry is :correct(seen, _) | :remove_reading(seen) and seen.at == reading.at
}

// She types a reading with the wrong temperature, time or both, makes any other entries, and then
// corrects it. The correction is accepted, and she has the very batch that she'd have had if she
// had typed it right and made those same entries.
pub proof fn correcting_is_typing_it_right(
  batch: Batch,
  wrong: Reading,
  right: Reading,
  later: [Entry],
) {
  require every entry in later { not is_about(entry, wrong) }
  claim if after(batch, typing(batch, wrong)) is some(slipped)
      and after_all(slipped, later) is some(mistaken)
      and after(batch, typing(batch, right)) is some(careful)
      and after_all(careful, later) is some(ideal) {
    after(mistaken, :correct(wrong, right)) == ideal
  }

  if after(batch, typing(batch, wrong)) is some(slipped)
      and after(batch, typing(batch, right)) is some(careful) {
    stays_correctable(slipped, careful, wrong, right, later)
  }
}

// A correction can be mistyped too. Correcting that is the same as getting it right at once.
pub proof fn correcting_again_is_correcting_it_right(
  batch: Batch,
  typed: Reading,
  wrong: Reading,
  right: Reading,
  later: [Entry],
) {
  require batch.soak is not none and every entry in later { not is_about(entry, wrong) }
  claim if after(batch, :correct(typed, wrong)) is some(slipped)
      and after_all(slipped, later) is some(mistaken)
      and after(batch, :correct(typed, right)) is some(careful)
      and after_all(careful, later) is some(ideal) {
    after(mistaken, :correct(wrong, right)) == ideal
  }

  if after(batch, :correct(typed, wrong)) is some(slipped)
      and after(batch, :correct(typed, right)) is some(careful) {
    stays_correctable(slipped, careful, wrong, right, later)
  }
}

proof fn stays_correctable(
  slipped: Batch,
  careful: Batch,
  wrong: Reading,
  right: Reading,
  later: [Entry],
) {
  require slipped.soak is not none
  require after(slipped, :correct(wrong, right)) == careful
  require every entry in later { not is_about(entry, wrong) }
  claim if after_all(slipped, later) is some(mistaken)
      and after_all(careful, later) is some(ideal) {
    after(mistaken, :correct(wrong, right)) == ideal
  }

  if later.first() is some(entry)
      and after(slipped, entry) is some(mistaken)
      and after(careful, entry) is some(ideal) {
    survives_entry(slipped, careful, wrong, right, entry)
    stays_correctable(mistaken, ideal, wrong, right, later[1..])
  }
}

proof fn survives_entry(
  slipped: Batch,
  careful: Batch,
  wrong: Reading,
  right: Reading,
  entry: Entry,
) {
  require slipped.soak is not none
  require after(slipped, :correct(wrong, right)) == careful and not is_about(entry, wrong)
  claim if after(slipped, entry) is some(mistaken) and after(careful, entry) is some(ideal) {
    after(mistaken, :correct(wrong, right)) == ideal
  }
}

// What she can do on the page without leaving the batches that it lists.
pub type Move = apply(Change) | skip_ahead(Size)

// As on the page, a change that's refused is dropped. The result is optional only because a
// recursive spec needs a none for a call that runs out of memory.
fn played(take notebook: Notebook, move: Move) -> Notebook? {
  match move {
    :apply(change) => _ = notebook.apply(change) catch _ {}
    :skip_ahead(minutes) => notebook.skip_ahead(minutes)
  }

  notebook
}

spec fn played_all(notebook: Notebook, moves: [Move]) -> Notebook? {
  first = moves.first() else return notebook
  played_all(try played(notebook, first), moves[1..])
}

// The entry that a move makes for this batch, if any.
fn entry_for(id: Id, move: Move) -> Entry? {
  if move is :apply(:enter(entered, entry)) and entered == id { entry } else { none }
}

fn puts_away(id: Id, move: Move) -> Bool {
  move is :apply(:sow(gone, _) | :delete(gone)) and gone == id
}

proof fn feels_only_its_own_entry(notebook: Notebook, id: Id, move: Move) {
  require not puts_away(id, move)
  claim if notebook.batch(id) is some(batch) and played(notebook, move) is some(next) {
    if entry_for(id, move) is some(entry) and after(batch, entry) is some(changed) {
      next.batch(id) == changed
    } else {
      next.batch(id) == batch
    }
  }
}

// What a batch comes to if it's the only one, and gets just the entries that were made for it.
spec fn alone(batch: Batch, id: Id, moves: [Move]) -> Batch? {
  first = moves.first() else return batch
  entry = entry_for(id, first) else return alone(batch, id, moves[1..])
  alone(after(batch, entry) else batch, id, moves[1..])
}

// Whatever she does with her other batches, one that stays under way is just as it would be alone.
pub proof fn each_batch_is_as_if_alone(notebook: Notebook, id: Id, moves: [Move]) {
  require every move in moves { not puts_away(id, move) }
  claim if notebook.batch(id) is some(batch)
      and played_all(notebook, moves) is some(later)
      and alone(batch, id, moves) is some(by_itself) {
    later.batch(id) == by_itself
  }

  if moves.first() is some(move) and played(notebook, move) is some(next) {
    each_batch_is_as_if_alone(next, id, moves[1..])
  }
}

// The move leaves the batch under way, and doesn't mend this reading of it.
fn spares(id: Id, reading: Reading, move: Move) -> Bool {
  not puts_away(id, move) and not (entry_for(id, move) is some(entry) and is_about(entry, reading))
}

fn is_refused(notebook: Notebook, id: Id, move: Move) -> Bool {
  entry_for(id, move) is some(entry)
    and notebook.batch(id) is some(batch)
    and after(batch, entry) is none
}

spec fn refuse_alike(one: Notebook, other: Notebook, id: Id, moves: [Move]) -> Bool {
  first = moves.first() else return true
  (some(one_next), some(other_next)) = (played(one, first), played(other, first)) else return true
  is_refused(one, id, first) == is_refused(other, id, first)
    and refuse_alike(one_next, other_next, id, moves[1..])
}

spec fn keep_same_time(one: Notebook, other: Notebook) -> Bool {
  one.minutes_ahead() == other.minutes_ahead()
    and (one.practice is none) == (other.practice is none)
}

// The correction is accepted, and then both have the same batch at the same time.
spec fn is_put_right(mistaken: Notebook, id: Id, correction: Entry, ideal: Notebook) -> Bool {
  mistaken.batch(id) is some(slipped)
    and slipped.soak is not none
    and ideal.batch(id) is some(careful)
    and after(slipped, correction) == careful
    and keep_same_time(mistaken, ideal)
}

// The same promise, of any batch in the notebook that the page uses, and with skips, refused
// entries and work on other batches mixed in. A wrong temperature never changes which entries are
// refused. A wrong time can, by taking a minute that another reading needs, and that's left out.
pub proof fn correcting_on_the_page_is_typing_it_right(
  notebook: Notebook,
  id: Id,
  batch: Batch,
  wrong: Reading,
  right: Reading,
  later: [Move],
) {
  require notebook.batch(id) == batch
  require after(batch, typing(batch, wrong)) is not none
  require after(batch, typing(batch, right)) is not none
  require every move in later { spares(id, wrong, move) }
  claim if played(notebook, :apply(:enter(id, typing(batch, wrong)))) is some(slipped)
      and played_all(slipped, later) is some(mistaken)
      and played(notebook, :apply(:enter(id, typing(batch, right)))) is some(careful)
      and played_all(careful, later) is some(ideal)
      and (wrong.at == right.at or refuse_alike(slipped, careful, id, later)) {
    played(mistaken, :apply(:enter(id, :correct(wrong, right)))) is some(corrected)
      and corrected.batch(id) is some(mended)
      and ideal.batch(id) == mended
      and keep_same_time(corrected, ideal)
  }

  if played(notebook, :apply(:enter(id, typing(batch, wrong)))) is some(slipped)
      and played(notebook, :apply(:enter(id, typing(batch, right)))) is some(careful)
      and (wrong.at == right.at or refuse_alike(slipped, careful, id, later)) {
    survives_moves(slipped, careful, id, wrong, right, later)
  }
}

proof fn survives_moves(
  slipped: Notebook,
  careful: Notebook,
  id: Id,
  wrong: Reading,
  right: Reading,
  later: [Move],
) {
  require is_put_right(slipped, id, :correct(wrong, right), careful)
  require every move in later { spares(id, wrong, move) }
  require wrong.at == right.at or refuse_alike(slipped, careful, id, later)
  claim if played_all(slipped, later) is some(mistaken)
      and played_all(careful, later) is some(ideal) {
    is_put_right(mistaken, id, :correct(wrong, right), ideal)
  }

  if later.first() is some(move)
      and played(slipped, move) is some(mistaken)
      and played(careful, move) is some(ideal) {
    survives_move(slipped, careful, id, wrong, right, move)
    survives_moves(mistaken, ideal, id, wrong, right, later[1..])
  }
}

proof fn survives_move(
  slipped: Notebook,
  careful: Notebook,
  id: Id,
  wrong: Reading,
  right: Reading,
  move: Move,
) {
  require is_put_right(slipped, id, :correct(wrong, right), careful) and spares(id, wrong, move)
  require wrong.at == right.at or is_refused(slipped, id, move) == is_refused(careful, id, move)
  claim if played(slipped, move) is some(mistaken) and played(careful, move) is some(ideal) {
    is_put_right(mistaken, id, :correct(wrong, right), ideal)
  }

  feels_only_its_own_entry(slipped, id, move)
  feels_only_its_own_entry(careful, id, move)
  if entry_for(id, move) is some(entry)
      and slipped.batch(id) is some(one)
      and careful.batch(id) is some(other) {
    survives_entry(one, other, wrong, right, entry)
    if wrong.at == right.at { temperature_refuses_nothing(one, other, wrong, right, entry) }
  }
}

proof fn temperature_refuses_nothing(
  slipped: Batch,
  careful: Batch,
  wrong: Reading,
  right: Reading,
  entry: Entry,
) {
  require wrong.at == right.at and not is_about(entry, wrong)
  require after(slipped, :correct(wrong, right)) == careful
  claim (after(slipped, entry) is none) == (after(careful, entry) is none)
}

pub proof fn fresh_water_costs_no_warmth(batch: Batch, at: Minute, now: Minute) {
  claim after(batch, :change_water(at)) is some(fresh) and fresh.warmth(now) == batch.warmth(now)
}

// She ticks off draining. If the target was reached, sprouting opens at once and stays open. If it
// wasn't, no amount of waiting opens it.
pub proof fn draining_opens_sprouting_if_earned(batch: Batch, now: Minute, later: Minute) {
  require not batch.is_drained() and now <= later
  claim after(batch, :drain(now)) is some(ticked)
    and ticked.is_open(:sprout, later) == batch.is_warm_enough(now)

  if batch.soak is some(wet) and after(batch, :drain(now))?.soak is some(dry) {
    // The tick leaves the minutes before it as they were.
    same_pace_same_warmth(wet, dry, now)

    // The minutes after it add nothing.
    drained_seed_gathers_nothing(dry, now, later)
  }
}
