// The promises about one batch among several, over any run of moves on the page. The page doesn't
// run this code.
import ../batch { Batch, Entry, after }
import ../batch_id { Id }
import ../notebook { Notebook }
import ../readings { Reading }
import ../sharing { all_have_room, first_objection, has_copy, with_mark_kept, with_new_mark }
import ../shed { Change, Lot, Shed, is_accepted, may_be_named }
import ./one_batch {
  correcting_is_typing_it_right, is_about, one_entry_keeps_batch_correctable, typing,
  wrong_temperature_changes_no_refusal,
}

part several_batches_lemmas

// Whatever she does with her other batches, one that stays under way is just as it would be alone.
// All that they can do to it is to share a reading with it, or to block a change to such a reading.
pub proof fn each_batch_is_as_if_alone(notebook: Notebook, id: Id, moves: [Move]) {
  require every move in moves { not puts_away(id, move) }
  claim if notebook.batch(id) is some(batch)
      and played_all(notebook, moves) is some(later)
      and alone(batch, id, notebook, moves) is some(by_itself) {
    later.batch(id) == by_itself
  }

  if moves.first() is some(move) and played(notebook, move) is some(next) {
    feels_only_its_own_entry(notebook, id, move)
    each_batch_is_as_if_alone(next, id, moves[1..])
  }
}

// Correcting a reading is the same as typing it right, in any batch of the notebook that the page
// uses, and with skips, refused entries and work on other batches mixed in. A wrong temperature
// never changes which entries are refused. A wrong time can, by taking a minute that another
// reading needs, and that's left out.
pub proof fn correcting_on_the_page_is_typing_it_right(
  notebook: Notebook,
  id: Id,
  batch: Batch,
  wrong: Reading,
  right: Reading,
  later: [Move],
) {
  require notebook.batch(id) == batch and wrong.share is none and right.share is none
  require after(batch, typing(batch, wrong)) is not none
  require after(batch, typing(batch, right)) is not none
  require every move in later { spares([id], wrong, move) }
  claim if played(notebook, :apply(:enter(id, typing(batch, wrong)))) is some(slipped)
      and played_all(slipped, later) is some(mistaken)
      and played(notebook, :apply(:enter(id, typing(batch, right)))) is some(careful)
      and played_all(careful, later) is some(ideal)
      and (wrong.at == right.at or same_refusals_throughout(slipped, careful, later))
      and played(mistaken, :apply(:enter(id, :correct(wrong, right)))) is some(corrected) {
    are_alike(corrected, ideal)
  }

  if played(notebook, :apply(:enter(id, typing(batch, wrong)))) is some(slipped)
      and played(notebook, :apply(:enter(id, typing(batch, right)))) is some(careful)
      and (wrong.at == right.at or same_refusals_throughout(slipped, careful, later)) {
    correcting_is_typing_it_right(batch, wrong, right, [])
    run_of_moves_adds_no_difference(slipped, careful, [id], wrong, right, later)
    if played_all(slipped, later) is some(mistaken) and played_all(careful, later) is some(ideal) {
      correction_removes_the_difference(mistaken, ideal, [id], id, wrong, right, right)
    }
  }
}

// The same again, of a reading that she enters for several batches, and corrects from any one of
// them. Every batch is then as if she had typed it right, whether it shares the reading or not.
pub proof fn correcting_a_shared_reading_is_typing_it_right(
  notebook: Notebook,
  ids: [Id],
  from: Id,
  wrong: Reading,
  right: Reading,
  logged: Reading,
  later: [Move],
) {
  require ids.has(from) and logged == with_new_mark(notebook.shed(), ids, wrong)
  require all_have_room(notebook.shed(), ids, wrong.at)
  require all_have_room(notebook.shed(), ids, right.at)
  require every move in later { spares(ids, logged, move) }
  claim if played(notebook, :apply(:measure_together(ids, wrong))) is some(slipped)
      and played_all(slipped, later) is some(mistaken)
      and played(notebook, :apply(:measure_together(ids, right))) is some(careful)
      and played_all(careful, later) is some(ideal)
      and (wrong.at == right.at or same_refusals_throughout(slipped, careful, later))
      and played(mistaken, :apply(:enter(from, :correct(logged, right)))) is some(corrected) {
    are_alike(corrected, ideal)
  }

  meant = with_new_mark(notebook.shed(), ids, right)
  if played(notebook, :apply(:measure_together(ids, wrong))) is some(slipped)
      and played(notebook, :apply(:measure_together(ids, right))) is some(careful)
      and (wrong.at == right.at or same_refusals_throughout(slipped, careful, later)) {
    // Every batch has room at both times, so both readings are accepted.
    prove first_objection(notebook.shed(), ids, wrong.at) is none
    prove first_objection(notebook.shed(), ids, right.at) is none
    prove slipped.shed().next_share == notebook.shed().next_share + 1
    prove careful.shed().next_share == notebook.shed().next_share + 1

    // In each of those batches, the promise about one batch says that the slip can be corrected.
    prove every id: Id {
      if ids.has(id)
          and notebook.batch(id) is some(batch)
          and after(batch, :measure(logged)) is some(a)
          and after(batch, :measure(meant)) is some(b) {
        after(a, :correct(logged, meant)) == b
      }
    } by {
      if notebook.batch(id) is some(batch) {
        correcting_is_typing_it_right(batch, logged, meant, [])
      }
    }

    run_of_moves_adds_no_difference(slipped, careful, ids, logged, meant, later)
    if played_all(slipped, later) is some(mistaken) and played_all(careful, later) is some(ideal) {
      correction_removes_the_difference(mistaken, ideal, ids, from, logged, meant, right)
    }
  }
}

// The promises end here. Next come the terms that they are stated in.

// What she can do on the page without leaving the batches that it lists.
pub type Move = apply(Change) | skip_ahead(Size)

// As on the page, a change that's refused is dropped. The result is optional only because a
// recursive spec needs a none for a call that runs out of memory.
fn played(take notebook: Notebook, move: Move) -> Notebook? {
  match move {
    :apply(change) => _ = notebook.apply(change) catch _ {}
    :skip_ahead(minutes) => notebook.skip_ahead(minutes)
  }

  notebook
}

spec fn played_all(notebook: Notebook, moves: [Move]) -> Notebook? {
  first = moves.first() else return notebook
  played_all(try played(notebook, first), moves[1..])
}

// The entry that a move gives to this batch, if any.
spec fn entry_for(id: Id, notebook: Notebook, move: Move) -> Entry? {
  :apply(change) = move else return none
  if notebook.shed().reaches(change, id) { notebook.shed().entry_given_by(change) } else { none }
}

// The reading that a change corrects or removes, if any.
spec fn mended_by(change: Change) -> Reading? {
  if change is :enter(_, :correct(seen, _) | :remove_reading(seen)) { seen } else { none }
}

spec fn is_refused(shed: Shed, change: Change) -> Bool {
  shed.entry_given_by(change) is some(entry) and not is_accepted(shed, change, entry)
}

// The move is about a shared reading, and one of its batches can't take it, so that none does.
spec fn is_blocked(notebook: Notebook, move: Move) -> Bool {
  move is :apply(change)
    and (change is not :enter(_, _) or mended_by(change)?.share is not none)
    and is_refused(notebook.shed(), change)
}

fn puts_away(id: Id, move: Move) -> Bool {
  move is :apply(:sow(gone, _) | :delete(gone)) and gone == id
}

// What a move does to a batch if it's the only one. The notebook only says whether the move is made
// for it, and whether it's blocked.
spec fn stepped(batch: Batch, id: Id, notebook: Notebook, move: Move) -> Batch {
  entry = entry_for(id, notebook, move) else return batch
  if is_blocked(notebook, move) { batch } else { after(batch, entry) else batch }
}

// What a batch comes to if it's the only one, and gets just the entries that were made for it.
spec fn alone(batch: Batch, id: Id, notebook: Notebook, moves: [Move]) -> Batch? {
  first = moves.first() else return batch
  alone(stepped(batch, id, notebook, first), id, try played(notebook, first), moves[1..])
}

// The move leaves these batches under way, and doesn't mend this reading, from any batch.
spec fn spares(ids: [Id], reading: Reading, move: Move) -> Bool {
  (every id in ids { not puts_away(id, move) })
    and if move is :apply(:enter(to, :correct(seen, _) | :remove_reading(seen))) {
      not (ids.has(to) and seen.at == reading.at)
        and (seen.share is none or seen.share?.number != reading.share?.number)
    } else {
      true
    }
}

spec fn both_or_neither_refuse(one: Notebook, other: Notebook, move: Move) -> Bool {
  :apply(change) = move else return true
  is_refused(one.shed(), change) == is_refused(other.shed(), change)
}

// As both notebooks play these moves, each entry is refused by both or by neither.
spec fn same_refusals_throughout(one: Notebook, other: Notebook, moves: [Move]) -> Bool {
  first = moves.first() else return true
  (some(one_next), some(other_next)) = (played(one, first), played(other, first)) else return true
  both_or_neither_refuse(one, other, first)
    and same_refusals_throughout(one_next, other_next, moves[1..])
}

spec fn keep_same_time(one: Notebook, other: Notebook) -> Bool {
  one.minutes_ahead() == other.minutes_ahead()
    and (one.practice is none) == (other.practice is none)
}

// Both have the same batches, under way and sown, at the same time.
spec fn are_alike(one: Notebook, other: Notebook) -> Bool {
  keep_same_time(one, other)
    and one.shed().past == other.shed().past
    and every id: Id { one.shed().lot(id) == other.shed().lot(id) }
}
