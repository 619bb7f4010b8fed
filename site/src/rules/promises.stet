// The promises that compare one history of a batch with another. The page doesn't run this code.
import ./batch { Batch, Entry, after }
import ./batch_id { Id }
import ./notebook { Notebook }
import ./readings { Reading }
import ./shed { Change, Lot, Shed, all_have_room, is_accepted, may_be_named }
import ./soak { drained_seed_gathers_nothing, same_pace_same_warmth }
import ./units { Minute }

pub spec fn after_all(batch: Batch, entries: [Entry]) -> Batch? {
  first = entries.first() else return batch
  after_all(try after(batch, first), entries[1..])
}

// The entry for a new reading. The first one starts the soak.
fn typing(batch: Batch, reading: Reading) -> Entry {
  if batch.soak is none { :start(reading) } else { :measure(reading) }
}

fn is_about(entry: Entry, reading: Reading) -> Bool {
  entry is :correct(seen, _) | :remove_reading(seen) and seen.at == reading.at
}

// She types a reading with the wrong temperature, time or both, makes any other entries, and then
// corrects it. The correction is accepted, and she has the very batch that she'd have had if she
// had typed it right and made those same entries.
pub proof fn correcting_is_typing_it_right(
  batch: Batch,
  wrong: Reading,
  right: Reading,
  later: [Entry],
) {
  require every entry in later { not is_about(entry, wrong) }
  claim if after(batch, typing(batch, wrong)) is some(slipped)
      and after_all(slipped, later) is some(mistaken)
      and after(batch, typing(batch, right)) is some(careful)
      and after_all(careful, later) is some(ideal) {
    after(mistaken, :correct(wrong, right)) == ideal
  }

  if after(batch, typing(batch, wrong)) is some(slipped)
      and after(batch, typing(batch, right)) is some(careful) {
    stays_correctable(slipped, careful, wrong, right, later)
  }
}

// A correction can be mistyped too. Correcting that is the same as getting it right at once.
pub proof fn correcting_again_is_correcting_it_right(
  batch: Batch,
  typed: Reading,
  wrong: Reading,
  right: Reading,
  later: [Entry],
) {
  require batch.soak is not none and every entry in later { not is_about(entry, wrong) }
  claim if after(batch, :correct(typed, wrong)) is some(slipped)
      and after_all(slipped, later) is some(mistaken)
      and after(batch, :correct(typed, right)) is some(careful)
      and after_all(careful, later) is some(ideal) {
    after(mistaken, :correct(wrong, right)) == ideal
  }

  if after(batch, :correct(typed, wrong)) is some(slipped)
      and after(batch, :correct(typed, right)) is some(careful) {
    stays_correctable(slipped, careful, wrong, right, later)
  }
}

proof fn stays_correctable(
  slipped: Batch,
  careful: Batch,
  wrong: Reading,
  right: Reading,
  later: [Entry],
) {
  require slipped.soak is not none
  require after(slipped, :correct(wrong, right)) == careful
  require every entry in later { not is_about(entry, wrong) }
  claim if after_all(slipped, later) is some(mistaken)
      and after_all(careful, later) is some(ideal) {
    after(mistaken, :correct(wrong, right)) == ideal
  }

  if later.first() is some(entry)
      and after(slipped, entry) is some(mistaken)
      and after(careful, entry) is some(ideal) {
    survives_entry(slipped, careful, wrong, right, entry)
    stays_correctable(mistaken, ideal, wrong, right, later[1..])
  }
}

proof fn survives_entry(
  slipped: Batch,
  careful: Batch,
  wrong: Reading,
  right: Reading,
  entry: Entry,
) {
  require slipped.soak is not none
  require after(slipped, :correct(wrong, right)) == careful and not is_about(entry, wrong)
  claim if after(slipped, entry) is some(mistaken) and after(careful, entry) is some(ideal) {
    after(mistaken, :correct(wrong, right)) == ideal
  }
}

// What she can do on the page without leaving the batches that it lists.
pub type Move = apply(Change) | skip_ahead(Size)

// As on the page, a change that's refused is dropped. The result is optional only because a
// recursive spec needs a none for a call that runs out of memory.
fn played(take notebook: Notebook, move: Move) -> Notebook? {
  match move {
    :apply(change) => _ = notebook.apply(change) catch _ {}
    :skip_ahead(minutes) => notebook.skip_ahead(minutes)
  }

  notebook
}

spec fn played_all(notebook: Notebook, moves: [Move]) -> Notebook? {
  first = moves.first() else return notebook
  played_all(try played(notebook, first), moves[1..])
}

// The entry that a move gives to this batch, if any.
spec fn entry_for(id: Id, notebook: Notebook, move: Move) -> Entry? {
  :apply(change) = move else return none
  if notebook.shed().is_subject(change, id) { notebook.shed().entry_in(change) } else { none }
}

// The reading that a change corrects or removes, if any.
spec fn mended_by(change: Change) -> Reading? {
  if change is :enter(_, :correct(seen, _) | :remove_reading(seen)) { seen } else { none }
}

spec fn is_refused(shed: Shed, change: Change) -> Bool {
  shed.entry_in(change) is some(entry) and not is_accepted(shed, change, entry)
}

// The move is about a shared reading, and one of its batches can't take it, so that none does.
spec fn is_blocked(notebook: Notebook, move: Move) -> Bool {
  move is :apply(change)
    and (change is not :enter(_, _) or mended_by(change)?.share is not none)
    and is_refused(notebook.shed(), change)
}

fn puts_away(id: Id, move: Move) -> Bool {
  move is :apply(:sow(gone, _) | :delete(gone)) and gone == id
}

// What a move does to a batch if it's the only one. The notebook only says whether the move is made
// for it, and whether it's blocked.
spec fn stepped(batch: Batch, id: Id, notebook: Notebook, move: Move) -> Batch {
  entry = entry_for(id, notebook, move) else return batch
  if is_blocked(notebook, move) { batch } else { after(batch, entry) else batch }
}

proof fn feels_only_its_own_entry(notebook: Notebook, id: Id, move: Move) {
  require not puts_away(id, move)
  claim if notebook.batch(id) is some(batch) and played(notebook, move) is some(next) {
    next.batch(id) == stepped(batch, id, notebook, move)
  }

  if notebook.batch(id) is some(batch) and played(notebook, move) is some(next) {
    if move is :apply(change) and entry_for(id, notebook, move) is some(entry) {
      prove if is_refused(notebook.shed(), change) { next.batch(id) == batch }
      prove if not is_refused(notebook.shed(), change) { next.batch(id) == after(batch, entry) }
      prove if is_refused(notebook.shed(), change) and not is_blocked(notebook, move) {
        after(batch, entry) is none
      }
    } else {
      prove next.batch(id) == batch
    }
  }
}

// What a batch comes to if it's the only one, and gets just the entries that were made for it.
spec fn alone(batch: Batch, id: Id, notebook: Notebook, moves: [Move]) -> Batch? {
  first = moves.first() else return batch
  alone(stepped(batch, id, notebook, first), id, try played(notebook, first), moves[1..])
}

// Whatever she does with her other batches, one that stays under way is just as it would be alone.
// All that they can do to it is to share a reading with it, or to block a change to such a reading.
pub proof fn each_batch_is_as_if_alone(notebook: Notebook, id: Id, moves: [Move]) {
  require every move in moves { not puts_away(id, move) }
  claim if notebook.batch(id) is some(batch)
      and played_all(notebook, moves) is some(later)
      and alone(batch, id, notebook, moves) is some(by_itself) {
    later.batch(id) == by_itself
  }

  if moves.first() is some(move) and played(notebook, move) is some(next) {
    feels_only_its_own_entry(notebook, id, move)
    each_batch_is_as_if_alone(next, id, moves[1..])
  }
}

// The move leaves these batches under way, and doesn't mend this reading, from any batch.
spec fn spares(ids: [Id], reading: Reading, move: Move) -> Bool {
  (every id in ids { not puts_away(id, move) })
    and if move is :apply(:enter(to, :correct(seen, _) | :remove_reading(seen))) {
      not (ids.has(to) and seen.at == reading.at)
        and (seen.share is none or seen.share?.number != reading.share?.number)
    } else {
      true
    }
}

spec fn refuses_alike(one: Notebook, other: Notebook, move: Move) -> Bool {
  :apply(change) = move else return true
  is_refused(one.shed(), change) == is_refused(other.shed(), change)
}

spec fn refuse_alike(one: Notebook, other: Notebook, moves: [Move]) -> Bool {
  first = moves.first() else return true
  (some(one_next), some(other_next)) = (played(one, first), played(other, first)) else return true
  refuses_alike(one, other, first) and refuse_alike(one_next, other_next, moves[1..])
}

spec fn keep_same_time(one: Notebook, other: Notebook) -> Bool {
  one.minutes_ahead() == other.minutes_ahead()
    and (one.practice is none) == (other.practice is none)
}

// Both have the same batches, under way and sown, at the same time.
spec fn are_alike(one: Notebook, other: Notebook) -> Bool {
  keep_same_time(one, other)
    and one.shed().past == other.shed().past
    and every id: Id { one.shed().lot(id) == other.shed().lot(id) }
}

spec fn is_slip(slipped: Lot, wrong: Reading, right: Reading, careful: Lot) -> Bool {
  slipped.name == careful.name
    and slipped.batch.soak is not none
    and after(slipped.batch, :correct(wrong, right)) == careful.batch
}

// The sheds are the same, but that the batches `ids` have `wrong` in one and `right` in the other.
spec fn differ_in(ids: [Id], wrong: Reading, right: Reading, one: Shed, other: Shed) -> Bool {
  wrong.share == right.share
    and one.past == other.past
    and one.next_id == other.next_id
    and one.next_share == other.next_share
    and one.under_way.size == other.under_way.size
    and every id: Id {
      if ids.has(id) {
        one.lot(id) is some(a) and other.lot(id) is some(b) and is_slip(a, wrong, right, b)
      } else {
        one.lot(id) == other.lot(id)
      }
    }
}

// The same promise, of any batch in the notebook that the page uses, and with skips, refused
// entries and work on other batches mixed in. A wrong temperature never changes which entries are
// refused. A wrong time can, by taking a minute that another reading needs, and that's left out.
pub proof fn correcting_on_the_page_is_typing_it_right(
  notebook: Notebook,
  id: Id,
  batch: Batch,
  wrong: Reading,
  right: Reading,
  later: [Move],
) {
  require notebook.batch(id) == batch and wrong.share is none and right.share is none
  require after(batch, typing(batch, wrong)) is not none
  require after(batch, typing(batch, right)) is not none
  require every move in later { spares([id], wrong, move) }
  claim if played(notebook, :apply(:enter(id, typing(batch, wrong)))) is some(slipped)
      and played_all(slipped, later) is some(mistaken)
      and played(notebook, :apply(:enter(id, typing(batch, right)))) is some(careful)
      and played_all(careful, later) is some(ideal)
      and (wrong.at == right.at or refuse_alike(slipped, careful, later))
      and played(mistaken, :apply(:enter(id, :correct(wrong, right)))) is some(corrected) {
    are_alike(corrected, ideal)
  }

  if played(notebook, :apply(:enter(id, typing(batch, wrong)))) is some(slipped)
      and played(notebook, :apply(:enter(id, typing(batch, right)))) is some(careful)
      and (wrong.at == right.at or refuse_alike(slipped, careful, later)) {
    correcting_is_typing_it_right(batch, wrong, right, [])
    survives_moves(slipped, careful, [id], wrong, right, later)
    if played_all(slipped, later) is some(mistaken) and played_all(careful, later) is some(ideal) {
      is_put_right(mistaken, ideal, [id], id, wrong, right, right)
    }
  }
}

// The same again, of a reading that she enters for several batches, and corrects from any one of
// them. Every batch is then as if she had typed it right, whether it shares the reading or not.
pub proof fn correcting_a_shared_reading_is_typing_it_right(
  notebook: Notebook,
  ids: [Id],
  from: Id,
  wrong: Reading,
  right: Reading,
  logged: Reading,
  later: [Move],
) {
  require ids.has(from) and logged == notebook.shed().marked(ids, wrong)
  require all_have_room(notebook.shed(), ids, wrong.at)
  require all_have_room(notebook.shed(), ids, right.at)
  require every move in later { spares(ids, logged, move) }
  claim if played(notebook, :apply(:measure_together(ids, wrong))) is some(slipped)
      and played_all(slipped, later) is some(mistaken)
      and played(notebook, :apply(:measure_together(ids, right))) is some(careful)
      and played_all(careful, later) is some(ideal)
      and (wrong.at == right.at or refuse_alike(slipped, careful, later))
      and played(mistaken, :apply(:enter(from, :correct(logged, right)))) is some(corrected) {
    are_alike(corrected, ideal)
  }

  meant = notebook.shed().marked(ids, right)
  if played(notebook, :apply(:measure_together(ids, wrong))) is some(slipped)
      and played(notebook, :apply(:measure_together(ids, right))) is some(careful)
      and (wrong.at == right.at or refuse_alike(slipped, careful, later)) {
    prove every id: Id {
      if ids.has(id)
          and notebook.batch(id) is some(batch)
          and after(batch, :measure(logged)) is some(a)
          and after(batch, :measure(meant)) is some(b) {
        after(a, :correct(logged, meant)) == b
      }
    } by {
      if notebook.batch(id) is some(batch) {
        correcting_is_typing_it_right(batch, logged, meant, [])
      }
    }

    survives_moves(slipped, careful, ids, logged, meant, later)
    if played_all(slipped, later) is some(mistaken) and played_all(careful, later) is some(ideal) {
      is_put_right(mistaken, ideal, ids, from, logged, meant, right)
    }
  }
}

// The correction is made for just those batches, and each accepts it.
proof fn is_put_right(
  mistaken: Notebook,
  ideal: Notebook,
  ids: [Id],
  from: Id,
  wrong: Reading,
  right: Reading,
  typed: Reading,
) {
  require differ_in(ids, wrong, right, mistaken.shed(), ideal.shed())
  require keep_same_time(mistaken, ideal) and ids.has(from)
  require typed.at == right.at and typed.celsius == right.celsius
  require if wrong.share is some(share) { share.ids == ids } else { ids == [from] }
  claim if played(mistaken, :apply(:enter(from, :correct(wrong, typed)))) is some(corrected) {
    are_alike(corrected, ideal)
  }

  shed = mistaken.shed()
  change = Change.enter(from, :correct(wrong, typed))
  prove every id: Id { shed.is_subject(change, id) == ids.has(id) }
  prove right == wrong or every id: Id { not shed.has_part_in(id, right) }
  prove shed.entry_in(change) == Entry.correct(wrong, right)
  prove is_accepted(shed, change, :correct(wrong, right))
}

proof fn survives_moves(
  slipped: Notebook,
  careful: Notebook,
  ids: [Id],
  wrong: Reading,
  right: Reading,
  later: [Move],
) {
  require differ_in(ids, wrong, right, slipped.shed(), careful.shed())
  require keep_same_time(slipped, careful)
  require every move in later { spares(ids, wrong, move) }
  require wrong.at == right.at or refuse_alike(slipped, careful, later)
  claim if played_all(slipped, later) is some(mistaken)
      and played_all(careful, later) is some(ideal) {
    differ_in(ids, wrong, right, mistaken.shed(), ideal.shed()) and keep_same_time(mistaken, ideal)
  }

  if later.first() is some(move)
      and played(slipped, move) is some(mistaken)
      and played(careful, move) is some(ideal) {
    survives_move(slipped, careful, ids, wrong, right, move)
    survives_moves(mistaken, ideal, ids, wrong, right, later[1..])
  }
}

proof fn survives_move(
  slipped: Notebook,
  careful: Notebook,
  ids: [Id],
  wrong: Reading,
  right: Reading,
  move: Move,
) {
  require differ_in(ids, wrong, right, slipped.shed(), careful.shed())
  require keep_same_time(slipped, careful) and spares(ids, wrong, move)
  require wrong.at == right.at or refuses_alike(slipped, careful, move)
  claim if played(slipped, move) is some(mistaken) and played(careful, move) is some(ideal) {
    differ_in(ids, wrong, right, mistaken.shed(), ideal.shed()) and keep_same_time(mistaken, ideal)
  }

  if move is :apply(change) {
    if change is :enter(_, _) | :measure_together(_, _) | :restore_reading(_, _, _) {
      survives_an_entry(slipped.shed(), careful.shed(), ids, wrong, right, change)
    } else {
      survives_other_change(slipped.shed(), careful.shed(), ids, wrong, right, change)
    }
  }
}

fn applied(take shed: Shed, change: Change) -> Shed? {
  _ = shed.apply(change) catch _ {}
  shed
}

spec fn survives(
  one: Shed,
  other: Shed,
  ids: [Id],
  wrong: Reading,
  right: Reading,
  change: Change,
) -> Bool {
  if applied(one, change) is some(a) and applied(other, change) is some(b) {
    differ_in(ids, wrong, right, a, b)
  } else {
    true
  }
}

// Any other shared reading is shared by the same batches in both.
proof fn shared_alike(
  one: Shed,
  other: Shed,
  ids: [Id],
  wrong: Reading,
  right: Reading,
  reading: Reading,
) {
  require differ_in(ids, wrong, right, one, other)
  require reading.share is none or reading.share?.number != wrong.share?.number
  claim every id: Id {
    one.has_part_in(id, reading) == other.has_part_in(id, reading)
  }
}

// So a change gives the same entry to the same batches in both.
proof fn reaches_alike(
  one: Shed,
  other: Shed,
  ids: [Id],
  wrong: Reading,
  right: Reading,
  change: Change,
) {
  require differ_in(ids, wrong, right, one, other) and spares(ids, wrong, :apply(change))
  claim one.entry_in(change) == other.entry_in(change)
  claim every id: Id { one.is_subject(change, id) == other.is_subject(change, id) }
  claim every id: Id {
    if ids.has(id) and one.is_subject(change, id) and one.entry_in(change) is some(entry) {
      not is_about(entry, wrong)
    }
  }

  if mended_by(change) is some(seen) { shared_alike(one, other, ids, wrong, right, seen) }
  if change is :enter(_, :correct(seen, typed)) {
    shared_alike(one, other, ids, wrong, right, Reading { ..typed, share: seen.share })
    if seen.share is some(share) {
      prove share.ids.filter(id => one.has_part_in(id, seen))
        == share.ids.filter(id => other.has_part_in(id, seen))
    }

    prove one.as_kept(:correct(seen, typed)) == other.as_kept(:correct(seen, typed))
  }
}

proof fn survives_an_entry(
  one: Shed,
  other: Shed,
  ids: [Id],
  wrong: Reading,
  right: Reading,
  change: Change,
) {
  require differ_in(ids, wrong, right, one, other) and spares(ids, wrong, :apply(change))
  require change is :enter(_, _) | :measure_together(_, _) | :restore_reading(_, _, _)
  require wrong.at == right.at or is_refused(one, change) == is_refused(other, change)
  claim survives(one, other, ids, wrong, right, change)

  reaches_alike(one, other, ids, wrong, right, change)
  if one.entry_in(change) is some(entry) {
    prove every id: Id {
      if ids.has(id)
          and one.is_subject(change, id)
          and one.lot(id) is some(a)
          and other.lot(id) is some(b) {
        (wrong.at != right.at or (after(a.batch, entry) is none) == (after(b.batch, entry) is none))
          and if after(a.batch, entry) is some(mistaken) and after(b.batch, entry) is some(ideal) {
            mistaken.soak is not none and after(mistaken, :correct(wrong, right)) == ideal
          }
      }
    } by {
      if ids.has(id)
          and one.is_subject(change, id)
          and one.lot(id) is some(a)
          and other.lot(id) is some(b) {
        survives_entry(a.batch, b.batch, wrong, right, entry)
        if wrong.at == right.at {
          temperature_refuses_nothing(a.batch, b.batch, wrong, right, entry)
        }
      }
    }

    prove is_accepted(one, change, entry) == is_accepted(other, change, entry)
  }
}

proof fn names_alike(one: Shed, other: Shed) {
  require every id: Id { one.lot(id)?.name == other.lot(id)?.name }
  claim every lot in one.under_way {
    any twin in other.under_way { twin.id == lot.id and twin.name == lot.name }
  }

  prove every lot in one.under_way { one.lot(lot.id) == lot }
}

// Each other kind of change is accepted in both sheds or in neither.
proof fn survives_other_change(
  one: Shed,
  other: Shed,
  ids: [Id],
  wrong: Reading,
  right: Reading,
  change: Change,
) {
  require differ_in(ids, wrong, right, one, other) and spares(ids, wrong, :apply(change))
  require change is not :enter(_, _) | :measure_together(_, _) | :restore_reading(_, _, _)
  claim survives(one, other, ids, wrong, right, change)

  names_alike(one, other)
  names_alike(other, one)
  match change {
    :add(name, on_show) => {
      prove may_be_named(one, one.next_id, name) == may_be_named(other, one.next_id, name)
      prove survives(one, other, ids, wrong, right, :add(name, on_show))
    }
    :rename(to, name) => {
      prove may_be_named(one, to, name) == may_be_named(other, to, name)
      prove survives(one, other, ids, wrong, right, :rename(to, name))
    }
    :sow(to, at) => prove survives(one, other, ids, wrong, right, :sow(to, at))
    :reopen(to) => prove survives(one, other, ids, wrong, right, :reopen(to))
    :delete(to) => prove survives(one, other, ids, wrong, right, :delete(to))
    else => {}
  }
}

proof fn temperature_refuses_nothing(
  slipped: Batch,
  careful: Batch,
  wrong: Reading,
  right: Reading,
  entry: Entry,
) {
  require wrong.at == right.at and not is_about(entry, wrong)
  require after(slipped, :correct(wrong, right)) == careful
  claim (after(slipped, entry) is none) == (after(careful, entry) is none)
}

pub proof fn fresh_water_costs_no_warmth(batch: Batch, at: Minute, now: Minute) {
  claim after(batch, :change_water(at)) is some(fresh) and fresh.warmth(now) == batch.warmth(now)
}

// She ticks off draining. If the target was reached, sprouting opens at once and stays open. If it
// wasn't, no amount of waiting opens it.
pub proof fn draining_opens_sprouting_if_earned(batch: Batch, now: Minute, later: Minute) {
  require not batch.is_drained() and now <= later
  claim after(batch, :drain(now)) is some(ticked)
    and ticked.is_open(:sprout, later) == batch.is_warm_enough(now)

  if batch.soak is some(wet) and after(batch, :drain(now))?.soak is some(dry) {
    // The tick leaves the minutes before it as they were.
    same_pace_same_warmth(wet, dry, now)

    // The minutes after it add nothing.
    drained_seed_gathers_nothing(dry, now, later)
  }
}
