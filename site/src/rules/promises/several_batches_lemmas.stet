// The lemmas for several_batches.stet. None of them is a promise.
part of several_batches

// The step of the induction in `each_batch_is_as_if_alone`.
proof fn feels_only_its_own_entry(notebook: Notebook, id: Id, move: Move) {
  require not puts_away(id, move)
  claim if notebook.batch(id) is some(batch) and played(notebook, move) is some(next) {
    next.batch(id) == stepped(batch, id, notebook, move)
  }

  if notebook.batch(id) is some(batch) and played(notebook, move) is some(next) {
    if move is :apply(change) and entry_for(id, notebook, move) is some(entry) {
      prove if is_refused(notebook.shed(), change) { next.batch(id) == batch }
      prove if not is_refused(notebook.shed(), change) { next.batch(id) == after(batch, entry) }
      prove if is_refused(notebook.shed(), change) and not is_blocked(notebook, move) {
        after(batch, entry) is none
      }
    } else {
      prove next.batch(id) == batch
    }
  }
}

// The rest prove the promises about corrections. They follow two sheds, one where she made a slip
// and one where she didn't. No move adds another difference, and the correction removes that one.

// Correcting `wrong` to `right` turns the one batch into the other.
spec fn is_slip(slipped: Lot, wrong: Reading, right: Reading, careful: Lot) -> Bool {
  slipped.name == careful.name
    and slipped.batch.soak is not none
    and after(slipped.batch, :correct(wrong, right)) == careful.batch
}

// The sheds are the same, but that the batches `ids` have `wrong` in one and `right` in the other.
spec fn differ_only_in_slip(
  ids: [Id],
  wrong: Reading,
  right: Reading,
  one: Shed,
  other: Shed,
) -> Bool {
  wrong.share == right.share
    and one.past == other.past
    and one.next_id == other.next_id
    and one.next_share == other.next_share
    and one.under_way.size == other.under_way.size
    and every id: Id {
      if ids.has(id) {
        one.lot(id) is some(a) and other.lot(id) is some(b) and is_slip(a, wrong, right, b)
      } else {
        one.lot(id) == other.lot(id)
      }
    }
}

// The shed after a change, or as it was if that's refused.
fn applied(take shed: Shed, change: Change) -> Shed? {
  _ = shed.apply(change) catch _ {}
  shed
}

// That still holds once both have been given this change.
spec fn differ_only_in_slip_after(
  one: Shed,
  other: Shed,
  ids: [Id],
  wrong: Reading,
  right: Reading,
  change: Change,
) -> Bool {
  if applied(one, change) is some(a) and applied(other, change) is some(b) {
    differ_only_in_slip(ids, wrong, right, a, b)
  } else {
    true
  }
}

// The slip is still the only difference after all that she does before correcting it.
proof fn run_of_moves_adds_no_difference(
  slipped: Notebook,
  careful: Notebook,
  ids: [Id],
  wrong: Reading,
  right: Reading,
  later: [Move],
) {
  require differ_only_in_slip(ids, wrong, right, slipped.shed(), careful.shed())
  require keep_same_time(slipped, careful)
  require every move in later { spares(ids, wrong, move) }
  require wrong.at == right.at or same_refusals_throughout(slipped, careful, later)
  claim if played_all(slipped, later) is some(mistaken)
      and played_all(careful, later) is some(ideal) {
    differ_only_in_slip(ids, wrong, right, mistaken.shed(), ideal.shed())
      and keep_same_time(mistaken, ideal)
  }

  if later.first() is some(move)
      and played(slipped, move) is some(mistaken)
      and played(careful, move) is some(ideal) {
    one_move_adds_no_difference(slipped, careful, ids, wrong, right, move)
    run_of_moves_adds_no_difference(mistaken, ideal, ids, wrong, right, later[1..])
  }
}

// The step of that induction. A skip changes no batch, and the next two lemmas cover the changes.
proof fn one_move_adds_no_difference(
  slipped: Notebook,
  careful: Notebook,
  ids: [Id],
  wrong: Reading,
  right: Reading,
  move: Move,
) {
  require differ_only_in_slip(ids, wrong, right, slipped.shed(), careful.shed())
  require keep_same_time(slipped, careful) and spares(ids, wrong, move)
  require wrong.at == right.at or both_or_neither_refuse(slipped, careful, move)
  claim if played(slipped, move) is some(mistaken) and played(careful, move) is some(ideal) {
    differ_only_in_slip(ids, wrong, right, mistaken.shed(), ideal.shed())
      and keep_same_time(mistaken, ideal)
  }

  if move is :apply(change) {
    if change is :enter(_, _) | :measure_together(_, _) | :restore_reading(_, _, _) {
      entering_adds_no_difference(slipped.shed(), careful.shed(), ids, wrong, right, change)
    } else {
      changing_the_list_adds_no_difference(
        slipped.shed(),
        careful.shed(),
        ids,
        wrong,
        right,
        change,
      )
    }
  }
}

// A change that gives batches an entry is accepted in both sheds or in neither, and leaves the slip
// correctable in each batch that has it.
proof fn entering_adds_no_difference(
  one: Shed,
  other: Shed,
  ids: [Id],
  wrong: Reading,
  right: Reading,
  change: Change,
) {
  require differ_only_in_slip(ids, wrong, right, one, other) and spares(ids, wrong, :apply(change))
  require change is :enter(_, _) | :measure_together(_, _) | :restore_reading(_, _, _)
  require wrong.at == right.at or is_refused(one, change) == is_refused(other, change)
  claim differ_only_in_slip_after(one, other, ids, wrong, right, change)

  same_entry_reaches_same_batches(one, other, ids, wrong, right, change)
  if one.entry_given_by(change) is some(entry) {
    prove every id: Id {
      if ids.has(id)
          and one.reaches(change, id)
          and one.lot(id) is some(a)
          and other.lot(id) is some(b) {
        (wrong.at != right.at or (after(a.batch, entry) is none) == (after(b.batch, entry) is none))
          and if after(a.batch, entry) is some(mistaken) and after(b.batch, entry) is some(ideal) {
            mistaken.soak is not none and after(mistaken, :correct(wrong, right)) == ideal
          }
      }
    } by {
      if ids.has(id)
          and one.reaches(change, id)
          and one.lot(id) is some(a)
          and other.lot(id) is some(b) {
        one_entry_keeps_batch_correctable(a.batch, b.batch, wrong, right, entry)
        if wrong.at == right.at {
          wrong_temperature_changes_no_refusal(a.batch, b.batch, wrong, right, entry)
        }
      }
    }

    prove is_accepted(one, change, entry) == is_accepted(other, change, entry)
  }
}

// Adding, renaming, sowing, reopening or deleting is accepted in both sheds or in neither.
proof fn changing_the_list_adds_no_difference(
  one: Shed,
  other: Shed,
  ids: [Id],
  wrong: Reading,
  right: Reading,
  change: Change,
) {
  require differ_only_in_slip(ids, wrong, right, one, other) and spares(ids, wrong, :apply(change))
  require change is not :enter(_, _) | :measure_together(_, _) | :restore_reading(_, _, _)
  claim differ_only_in_slip_after(one, other, ids, wrong, right, change)

  same_names_are_taken(one, other)
  same_names_are_taken(other, one)
  match change {
    :add(name, on_show) => {
      prove may_be_named(one, one.next_id, name) == may_be_named(other, one.next_id, name)
      prove differ_only_in_slip_after(one, other, ids, wrong, right, :add(name, on_show))
    }
    :rename(to, name) => {
      prove may_be_named(one, to, name) == may_be_named(other, to, name)
      prove differ_only_in_slip_after(one, other, ids, wrong, right, :rename(to, name))
    }
    :sow(to, at) => prove differ_only_in_slip_after(one, other, ids, wrong, right, :sow(to, at))
    :reopen(to) => prove differ_only_in_slip_after(one, other, ids, wrong, right, :reopen(to))
    :delete(to) => prove differ_only_in_slip_after(one, other, ids, wrong, right, :delete(to))
    else => {}
  }
}

// A change gives the same entry to the same batches in both, and that entry isn't about the slip.
proof fn same_entry_reaches_same_batches(
  one: Shed,
  other: Shed,
  ids: [Id],
  wrong: Reading,
  right: Reading,
  change: Change,
) {
  require differ_only_in_slip(ids, wrong, right, one, other) and spares(ids, wrong, :apply(change))
  claim one.entry_given_by(change) == other.entry_given_by(change)
  claim every id: Id { one.reaches(change, id) == other.reaches(change, id) }
  claim every id: Id {
    if ids.has(id) and one.reaches(change, id) and one.entry_given_by(change) is some(entry) {
      not is_about(entry, wrong)
    }
  }

  if mended_by(change) is some(seen) {
    other_readings_have_same_sharers(one, other, ids, wrong, right, seen)
  }

  if change is :enter(_, :correct(seen, typed)) {
    other_readings_have_same_sharers(one, other, ids, wrong, right, Reading {
      ..typed,
      share: seen.share,
    })

    if seen.share is some(share) {
      prove share.ids.filter(id => has_copy(one, id, seen))
        == share.ids.filter(id => has_copy(other, id, seen))
    }

    prove with_mark_kept(one, :correct(seen, typed)) == with_mark_kept(other, :correct(seen, typed))
  }
}

// A shared reading that isn't the slip is shared by the same batches in both.
proof fn other_readings_have_same_sharers(
  one: Shed,
  other: Shed,
  ids: [Id],
  wrong: Reading,
  right: Reading,
  reading: Reading,
) {
  require differ_only_in_slip(ids, wrong, right, one, other)
  require reading.share is none or reading.share?.number != wrong.share?.number
  claim every id: Id { has_copy(one, id, reading) == has_copy(other, id, reading) }
}

// Each name that's taken in one shed is taken in the other, so both refuse the same names.
proof fn same_names_are_taken(one: Shed, other: Shed) {
  require every id: Id { one.lot(id)?.name == other.lot(id)?.name }
  claim every lot in one.under_way {
    any twin in other.under_way { twin.id == lot.id and twin.name == lot.name }
  }

  prove every lot in one.under_way { one.lot(lot.id) == lot }
}

// The correction is made for just the batches that have the slip, and each accepts it.
proof fn correction_removes_the_difference(
  mistaken: Notebook,
  ideal: Notebook,
  ids: [Id],
  from: Id,
  wrong: Reading,
  right: Reading,
  typed: Reading,
) {
  require differ_only_in_slip(ids, wrong, right, mistaken.shed(), ideal.shed())
  require keep_same_time(mistaken, ideal) and ids.has(from)
  require typed.at == right.at and typed.celsius == right.celsius
  require if wrong.share is some(share) { share.ids == ids } else { ids == [from] }
  claim if played(mistaken, :apply(:enter(from, :correct(wrong, typed)))) is some(corrected) {
    are_alike(corrected, ideal)
  }

  shed = mistaken.shed()
  change = Change.enter(from, :correct(wrong, typed))
  prove every id: Id { shed.reaches(change, id) == ids.has(id) }
  prove right == wrong or every id: Id { not has_copy(shed, id, right) }
  prove shed.entry_given_by(change) == Entry.correct(wrong, right)
  prove is_accepted(shed, change, :correct(wrong, right))
}
