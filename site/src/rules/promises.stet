// The promises that compare one history of a batch with another. The page doesn't run this code.
import ./batch { Batch, Entry, after }
import ./notebook { Notebook }
import ./readings { Reading }
import ./shed { Change, Id, Shed, all_have_room, has_room_at, may_be_named }
import ./soak { drained_seed_gathers_nothing, same_pace_same_warmth }
import ./units { Minute }

pub spec fn after_all(batch: Batch, entries: [Entry]) -> Batch? {
  first = entries.first() else return batch
  after_all(try after(batch, first), entries[1..])
}

// The entry for a new reading. The first one starts the soak.
fn typing(batch: Batch, reading: Reading) -> Entry {
  if batch.soak is none { :start(reading) } else { :measure(reading) }
}

fn is_about(entry: Entry, reading: Reading) -> Bool {
  entry is :correct(seen, _) | :remove_reading(seen) and seen.at == reading.at
}

// She types a reading with the wrong temperature, time or both, makes any other entries, and then
// corrects it. The correction is accepted, and she has the very batch that she'd have had if she
// had typed it right and made those same entries.
pub proof fn correcting_is_typing_it_right(
  batch: Batch,
  wrong: Reading,
  right: Reading,
  later: [Entry],
) {
  require every entry in later { not is_about(entry, wrong) }
  claim if after(batch, typing(batch, wrong)) is some(slipped)
      and after_all(slipped, later) is some(mistaken)
      and after(batch, typing(batch, right)) is some(careful)
      and after_all(careful, later) is some(ideal) {
    after(mistaken, :correct(wrong, right)) == ideal
  }

  if after(batch, typing(batch, wrong)) is some(slipped)
      and after(batch, typing(batch, right)) is some(careful) {
    stays_correctable(slipped, careful, wrong, right, later)
  }
}

// A correction can be mistyped too. Correcting that is the same as getting it right at once.
pub proof fn correcting_again_is_correcting_it_right(
  batch: Batch,
  typed: Reading,
  wrong: Reading,
  right: Reading,
  later: [Entry],
) {
  require batch.soak is not none and every entry in later { not is_about(entry, wrong) }
  claim if after(batch, :correct(typed, wrong)) is some(slipped)
      and after_all(slipped, later) is some(mistaken)
      and after(batch, :correct(typed, right)) is some(careful)
      and after_all(careful, later) is some(ideal) {
    after(mistaken, :correct(wrong, right)) == ideal
  }

  if after(batch, :correct(typed, wrong)) is some(slipped)
      and after(batch, :correct(typed, right)) is some(careful) {
    stays_correctable(slipped, careful, wrong, right, later)
  }
}

proof fn stays_correctable(
  slipped: Batch,
  careful: Batch,
  wrong: Reading,
  right: Reading,
  later: [Entry],
) {
  require slipped.soak is not none
  require after(slipped, :correct(wrong, right)) == careful
  require every entry in later { not is_about(entry, wrong) }
  claim if after_all(slipped, later) is some(mistaken)
      and after_all(careful, later) is some(ideal) {
    after(mistaken, :correct(wrong, right)) == ideal
  }

  if later.first() is some(entry)
      and after(slipped, entry) is some(mistaken)
      and after(careful, entry) is some(ideal) {
    survives_entry(slipped, careful, wrong, right, entry)
    stays_correctable(mistaken, ideal, wrong, right, later[1..])
  }
}

proof fn survives_entry(
  slipped: Batch,
  careful: Batch,
  wrong: Reading,
  right: Reading,
  entry: Entry,
) {
  require slipped.soak is not none
  require after(slipped, :correct(wrong, right)) == careful and not is_about(entry, wrong)
  claim if after(slipped, entry) is some(mistaken) and after(careful, entry) is some(ideal) {
    after(mistaken, :correct(wrong, right)) == ideal
  }
}

// What she can do on the page without leaving the batches that it lists.
pub type Move = apply(Change) | skip_ahead(Size)

// As on the page, a change that's refused is dropped. The result is optional only because a
// recursive spec needs a none for a call that runs out of memory.
fn played(take notebook: Notebook, move: Move) -> Notebook? {
  match move {
    :apply(change) => _ = notebook.apply(change) catch _ {}
    :skip_ahead(minutes) => notebook.skip_ahead(minutes)
  }

  notebook
}

spec fn played_all(notebook: Notebook, moves: [Move]) -> Notebook? {
  first = moves.first() else return notebook
  played_all(try played(notebook, first), moves[1..])
}

// The entry that a move makes for this batch, if any.
fn entry_for(id: Id, move: Move) -> Entry? {
  match move {
    :apply(:enter(entered, entry)) if entered == id => entry
    :apply(:measure_together(ids, reading)) if ids.has(id) => Entry.measure(reading)
    else => none
  }
}

// The move is a shared reading that one of its batches can't take, so that none of them gets it.
spec fn is_blocked(notebook: Notebook, move: Move) -> Bool {
  move is :apply(:measure_together(ids, reading))
    and not all_have_room(notebook.shed(), ids, reading.at)
}

fn puts_away(id: Id, move: Move) -> Bool {
  move is :apply(:sow(gone, _) | :delete(gone)) and gone == id
}

// What a move does to a batch if it's the only one. The notebook only says whether it's blocked.
spec fn stepped(batch: Batch, id: Id, notebook: Notebook, move: Move) -> Batch {
  entry = entry_for(id, move) else return batch
  if is_blocked(notebook, move) { batch } else { after(batch, entry) else batch }
}

proof fn feels_only_its_own_entry(notebook: Notebook, id: Id, move: Move) {
  require not puts_away(id, move)
  claim if notebook.batch(id) is some(batch) and played(notebook, move) is some(next) {
    next.batch(id) == stepped(batch, id, notebook, move)
  }

  if notebook.batch(id) is some(batch) and played(notebook, move) is some(next) {
    match move {
      :apply(:measure_together(ids, reading)) if ids.has(id) => {
        prove entry_for(id, move) == Entry.measure(reading)
        prove if is_blocked(notebook, move) { next.batch(id) == batch }
        prove if not is_blocked(notebook, move) {
          next.batch(id) == after(batch, :measure(reading))
        }

        prove next.batch(id) == stepped(batch, id, notebook, move)
      }
      :apply(:enter(to, entry)) if to == id => {
        prove entry_for(id, move) == entry
        prove next.batch(id) == (after(batch, entry) else batch)
      }
      else => prove next.batch(id) == batch
    }
  }
}

// What a batch comes to if it's the only one, and gets just the entries that were made for it.
spec fn alone(batch: Batch, id: Id, notebook: Notebook, moves: [Move]) -> Batch? {
  first = moves.first() else return batch
  alone(stepped(batch, id, notebook, first), id, try played(notebook, first), moves[1..])
}

// Whatever she does with her other batches, one that stays under way is just as it would be alone.
// All that they can do to it is to block a reading that they were to share with it.
pub proof fn each_batch_is_as_if_alone(notebook: Notebook, id: Id, moves: [Move]) {
  require every move in moves { not puts_away(id, move) }
  claim if notebook.batch(id) is some(batch)
      and played_all(notebook, moves) is some(later)
      and alone(batch, id, notebook, moves) is some(by_itself) {
    later.batch(id) == by_itself
  }

  if moves.first() is some(move) and played(notebook, move) is some(next) {
    feels_only_its_own_entry(notebook, id, move)
    each_batch_is_as_if_alone(next, id, moves[1..])
  }
}

// The move leaves the batch under way, and doesn't mend this reading of it.
fn spares(id: Id, reading: Reading, move: Move) -> Bool {
  not puts_away(id, move) and not (entry_for(id, move) is some(entry) and is_about(entry, reading))
}

spec fn is_refused(notebook: Notebook, id: Id, move: Move) -> Bool {
  entry = entry_for(id, move) else return false
  if move is :apply(:measure_together(_, _)) { return is_blocked(notebook, move) }
  notebook.batch(id) is some(batch) and after(batch, entry) is none
}

spec fn refuse_alike(one: Notebook, other: Notebook, id: Id, moves: [Move]) -> Bool {
  first = moves.first() else return true
  (some(one_next), some(other_next)) = (played(one, first), played(other, first)) else return true
  is_refused(one, id, first) == is_refused(other, id, first)
    and refuse_alike(one_next, other_next, id, moves[1..])
}

spec fn keep_same_time(one: Notebook, other: Notebook) -> Bool {
  one.minutes_ahead() == other.minutes_ahead()
    and (one.practice is none) == (other.practice is none)
}

// Any batch can block a shared reading, so the two histories have to agree on the others too.
spec fn differ_only_in(id: Id, one: Shed, other: Shed) -> Bool {
  one.past == other.past
    and one.next_id == other.next_id
    and one.under_way.size == other.under_way.size
    and one.lot(id) is some(a)
    and other.lot(id) is some(b)
    and a.name == b.name
    and a.batch.targets == b.batch.targets
    and every each: Id { each == id or one.lot(each) == other.lot(each) }
}

proof fn entry_changes_no_other(notebook: Notebook, id: Id, entry: Entry) {
  require notebook.batch(id) is not none and entry is not :set_targets(_)
  claim if played(notebook, :apply(:enter(id, entry))) is some(next) {
    differ_only_in(id, notebook.shed(), next.shed())
  }
}

proof fn have_room_alike(one: Notebook, other: Notebook, id: Id, move: Move) {
  require differ_only_in(id, one.shed(), other.shed())
  require one.batch(id) is some(a)
    and other.batch(id) is some(b)
    and if entry_for(id, move) is some(:measure(reading)) {
      has_room_at(a, reading.at) == has_room_at(b, reading.at)
    }

  claim is_blocked(one, move) == is_blocked(other, move)
}

fn applied(take shed: Shed, change: Change) -> Shed? {
  _ = shed.apply(change) catch _ {}
  shed
}

spec fn stay_alike(id: Id, one: Shed, other: Shed, change: Change) -> Bool {
  if applied(one, change) is some(a) and applied(other, change) is some(b) {
    differ_only_in(id, a, b)
  } else {
    true
  }
}

proof fn names_alike(one: Shed, other: Shed, id: Id) {
  require differ_only_in(id, one, other)
  claim every lot in one.under_way {
    any twin in other.under_way { twin.id == lot.id and twin.name == lot.name }
  }

  prove every lot in one.under_way { one.lot(lot.id) == lot }
}

// Each kind of change is accepted in both sheds or in neither, unless it's an entry for `id`.
proof fn sheds_stay_alike(one: Shed, other: Shed, id: Id, change: Change) {
  require differ_only_in(id, one, other) and not puts_away(id, :apply(change))
  require if change is :measure_together(ids, reading) {
    all_have_room(one, ids, reading.at) == all_have_room(other, ids, reading.at)
  }

  claim stay_alike(id, one, other, change)

  names_alike(one, other, id)
  names_alike(other, one, id)
  match change {
    :enter(to, entry) => prove stay_alike(id, one, other, :enter(to, entry))
    :measure_together(ids, reading) => prove stay_alike(id, one, other, :measure_together(ids, reading))
    :restore_reading(to, ids, reading) => prove stay_alike(id, one, other, :restore_reading(to, ids, reading))
    :add(name, on_show) => {
      prove may_be_named(one, one.next_id, name) == may_be_named(other, one.next_id, name)
      prove stay_alike(id, one, other, :add(name, on_show))
    }
    :rename(to, name) => {
      prove may_be_named(one, to, name) == may_be_named(other, to, name)
      prove stay_alike(id, one, other, :rename(to, name))
    }
    :sow(to, at) => prove stay_alike(id, one, other, :sow(to, at))
    :reopen(to) => prove stay_alike(id, one, other, :reopen(to))
    :delete(to) => prove stay_alike(id, one, other, :delete(to))
  }
}

proof fn others_stay_alike(one: Notebook, other: Notebook, id: Id, move: Move) {
  require differ_only_in(id, one.shed(), other.shed()) and not puts_away(id, move)
  require one.batch(id) is not none and is_blocked(one, move) == is_blocked(other, move)
  claim if played(one, move) is some(one_next) and played(other, move) is some(other_next) {
    differ_only_in(id, one_next.shed(), other_next.shed())
  }

  if move is :apply(change) { sheds_stay_alike(one.shed(), other.shed(), id, change) }
}

// The correction is accepted, and then both have the same batches at the same time.
spec fn is_put_right(mistaken: Notebook, id: Id, correction: Entry, ideal: Notebook) -> Bool {
  mistaken.batch(id) is some(slipped)
    and slipped.soak is not none
    and ideal.batch(id) is some(careful)
    and after(slipped, correction) == careful
    and differ_only_in(id, mistaken.shed(), ideal.shed())
    and keep_same_time(mistaken, ideal)
}

// The same promise, of any batch in the notebook that the page uses, and with skips, refused
// entries and work on other batches mixed in. A wrong temperature never changes which entries are
// refused. A wrong time can, by taking a minute that another reading needs, and that's left out.
pub proof fn correcting_on_the_page_is_typing_it_right(
  notebook: Notebook,
  id: Id,
  batch: Batch,
  wrong: Reading,
  right: Reading,
  later: [Move],
) {
  require notebook.batch(id) == batch
  require after(batch, typing(batch, wrong)) is not none
  require after(batch, typing(batch, right)) is not none
  require every move in later { spares(id, wrong, move) }
  claim if played(notebook, :apply(:enter(id, typing(batch, wrong)))) is some(slipped)
      and played_all(slipped, later) is some(mistaken)
      and played(notebook, :apply(:enter(id, typing(batch, right)))) is some(careful)
      and played_all(careful, later) is some(ideal)
      and (wrong.at == right.at or refuse_alike(slipped, careful, id, later)) {
    played(mistaken, :apply(:enter(id, :correct(wrong, right)))) is some(corrected)
      and corrected.batch(id) is some(mended)
      and ideal.batch(id) == mended
      and keep_same_time(corrected, ideal)
  }

  if played(notebook, :apply(:enter(id, typing(batch, wrong)))) is some(slipped)
      and played(notebook, :apply(:enter(id, typing(batch, right)))) is some(careful)
      and (wrong.at == right.at or refuse_alike(slipped, careful, id, later)) {
    entry_changes_no_other(notebook, id, typing(batch, wrong))
    entry_changes_no_other(notebook, id, typing(batch, right))
    survives_moves(slipped, careful, id, wrong, right, later)
  }
}

proof fn survives_moves(
  slipped: Notebook,
  careful: Notebook,
  id: Id,
  wrong: Reading,
  right: Reading,
  later: [Move],
) {
  require is_put_right(slipped, id, :correct(wrong, right), careful)
  require every move in later { spares(id, wrong, move) }
  require wrong.at == right.at or refuse_alike(slipped, careful, id, later)
  claim if played_all(slipped, later) is some(mistaken)
      and played_all(careful, later) is some(ideal) {
    is_put_right(mistaken, id, :correct(wrong, right), ideal)
  }

  if later.first() is some(move)
      and played(slipped, move) is some(mistaken)
      and played(careful, move) is some(ideal) {
    survives_move(slipped, careful, id, wrong, right, move)
    survives_moves(mistaken, ideal, id, wrong, right, later[1..])
  }
}

proof fn survives_move(
  slipped: Notebook,
  careful: Notebook,
  id: Id,
  wrong: Reading,
  right: Reading,
  move: Move,
) {
  require is_put_right(slipped, id, :correct(wrong, right), careful) and spares(id, wrong, move)
  require wrong.at == right.at or is_refused(slipped, id, move) == is_refused(careful, id, move)
  claim if played(slipped, move) is some(mistaken) and played(careful, move) is some(ideal) {
    is_put_right(mistaken, id, :correct(wrong, right), ideal)
  }

  feels_only_its_own_entry(slipped, id, move)
  feels_only_its_own_entry(careful, id, move)
  if entry_for(id, move) is some(entry)
      and slipped.batch(id) is some(one)
      and careful.batch(id) is some(other) {
    survives_entry(one, other, wrong, right, entry)
    if wrong.at == right.at { temperature_refuses_nothing(one, other, wrong, right, entry) }
  }

  if wrong.at == right.at or entry_for(id, move) is none {
    have_room_alike(slipped, careful, id, move)
  }

  others_stay_alike(slipped, careful, id, move)
}

proof fn temperature_refuses_nothing(
  slipped: Batch,
  careful: Batch,
  wrong: Reading,
  right: Reading,
  entry: Entry,
) {
  require wrong.at == right.at and not is_about(entry, wrong)
  require after(slipped, :correct(wrong, right)) == careful
  claim (after(slipped, entry) is none) == (after(careful, entry) is none)
}

pub proof fn fresh_water_costs_no_warmth(batch: Batch, at: Minute, now: Minute) {
  claim after(batch, :change_water(at)) is some(fresh) and fresh.warmth(now) == batch.warmth(now)
}

// She ticks off draining. If the target was reached, sprouting opens at once and stays open. If it
// wasn't, no amount of waiting opens it.
pub proof fn draining_opens_sprouting_if_earned(batch: Batch, now: Minute, later: Minute) {
  require not batch.is_drained() and now <= later
  claim after(batch, :drain(now)) is some(ticked)
    and ticked.is_open(:sprout, later) == batch.is_warm_enough(now)

  if batch.soak is some(wet) and after(batch, :drain(now))?.soak is some(dry) {
    // The tick leaves the minutes before it as they were.
    same_pace_same_warmth(wet, dry, now)

    // The minutes after it add nothing.
    drained_seed_gathers_nothing(dry, now, later)
  }
}
