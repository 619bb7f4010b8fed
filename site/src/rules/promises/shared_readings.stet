// The promises about adding, correcting and removing a shared reading. That each reaches all of its
// batches or none is a claim of `Shed.apply`. The page doesn't run this code.
import ../batch { Entry, after }
import ../batch_id { Id }
import ../readings { Reading }
import ../refusal { Refusal }
import ../sharing {
  all_have_room, first_objection, has_copy, is_logged, with_mark_kept, with_new_mark,
}
import ../shed { Change, Lot, Shed }

// A reading for several batches is accepted exactly when all have room for it. Each that she chose
// is then just as if she had typed it there, and no other changes.
pub proof fn sharing_is_typing_it_in_each(shed: Shed, ids: List<Id>, typed: Reading) {
  spec reading = with_new_mark(shed, ids, typed)
  spec outcome = outcome_of(shed, :measure_together(ids, typed))
  claim (outcome is :accepted(_)) == all_have_room(shed, ids, typed.at)
  claim if outcome is :accepted(now) {
    every id: Id {
      if ids.has(id) {
        shed.lot(id) is some(was)
          and after(was.batch, :measure(reading)) returns _
          and after(was.batch, :measure(reading)) is some(batch)
          and now.lot(id) == Lot { ..was, batch }
          and is_logged(batch, reading)
      } else {
        now.lot(id) == shed.lot(id)
      }
    }
  }
}

// If its batches are all under way, a refusal names the first of them that has no room for it.
pub proof fn a_refusal_names_the_first_in_the_round(shed: Shed, ids: List<Id>, typed: Reading) {
  require every id in ids { shed.lot(id) is not none }
  claim if first_objection(shed, ids, typed.at) is some(objection) {
    outcome_of(shed, :measure_together(ids, typed)) is :refused(why) and why == objection
  }
}

// An entry is made for another batch only if it mends a reading that was entered for both, and that
// both are under way and still have.
pub proof fn an_entry_spreads_just_to_sharers(shed: Shed, from: Id, entry: Entry, id: Id) {
  claim shed.reaches(:enter(from, entry), id)
    == (id == from
      or (entry is :correct(seen, _) | :remove_reading(seen)
        and seen.share is some(share)
        and every each in [from, id] {
          share.ids.has(each) and shed.lot(each) is some(lot) and is_logged(lot.batch, seen)
        }))
}

// No batch under way is left with a shared reading that she has removed.
pub proof fn a_removal_leaves_no_copy(shed: Shed, from: Id, seen: Reading) {
  require has_copy(shed, from, seen)
  claim if outcome_of(shed, :enter(from, :remove_reading(seen))) is :accepted(now) {
    every id: Id { not has_copy(now, id, seen) }
  }
}

// The batches that shared the wrong reading now share the right one, and no others do. None under
// way is left with the wrong one.
pub proof fn a_correction_keeps_the_same_sharers(
  shed: Shed,
  from: Id,
  wrong: Reading,
  typed: Reading,
) {
  require has_copy(shed, from, wrong)
  claim if outcome_of(shed, :enter(from, :correct(wrong, typed))) is :accepted(now)
      and with_mark_kept(shed, :correct(wrong, typed)) is :correct(_, right) {
    right.at == typed.at and right.celsius == typed.celsius and every id: Id {
      has_copy(now, id, right) == has_copy(shed, id, wrong)
        and (right == wrong or not has_copy(now, id, wrong))
    }
  }
}

// The promises end here. Next come the terms that they are stated in.

type Outcome = accepted(Shed) | refused(Refusal)

fn outcome_of(take shed: Shed, change: Change) -> Outcome {
  shed.apply(change) catch why { return :refused(why) }
  :accepted(shed)
}
