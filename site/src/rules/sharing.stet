// Readings that several batches share.
//
// Each batch has its own copy of such a reading, and every copy has the same mark. Batches share it
// for as long as they're under way and their copies are equal. So a correction or a removal
//
// - goes to each batch that has a copy (`spreads_to`),
// - leaves the mark on the corrected copies (`with_mark_kept`),
// - and is made only if all of those batches would take it (`check_all_accept`).
//
// This file only reads the shed, which then makes the entry. promises/shared_readings.stet says
// what comes of that.
import ./batch { Batch, Entry, after }
import ./batch_id { Id }
import ./readings { Reading, Share }
import ./refusal { Refusal }
import ./shed { Change, Lot, Shed }
import ./units { Minute }

// The batches that can be offered a reading that's taken for `id`, in the round's order.
pub fn others_in_water(shed: Shed, id: Id) -> List<Lot> {
  claim every lot: Lot {
    result.has(lot)
      == (shed.under_way.has(lot)
        and lot.id != id
        and lot.batch.soak is some(soak)
        and soak.drained_at is none)
  }

  claim every i in 1..result.size { result[i - 1].id < result[i].id }

  shed.under_way.filter(
    lot => lot.id != id and lot.batch.soak is not none and not lot.batch.is_drained()
  )
}

// The reading, as the next one to be shared by these batches.
pub fn with_new_mark(shed: Shed, ids: [Id], reading: Reading) -> Reading {
  claim result.at == reading.at and result.celsius == reading.celsius

  Reading { ..reading, share: Share { number: shed.next_share, ids } }
}

// The batch is under way, and has this shared reading just as it is.
pub fn has_copy(shed: Shed, id: Id, reading: Reading) -> Bool {
  reading.share is some(share)
    and share.ids.has(id)
    and shed.lot(id)?.batch.soak is some(soak)
    and soak.readings.all.has(reading)
}

// Whether an entry that she makes in the batch `from` also goes to `other`.
pub fn spreads_to(shed: Shed, from: Id, entry: Entry, other: Id) -> Bool {
  entry is :correct(seen, _) | :remove_reading(seen)
    and has_copy(shed, from, seen)
    and has_copy(shed, other, seen)
}

// The other batches that a change to this reading of `id` would reach, in the round's order.
pub fn others_sharing(shed: Shed, id: Id, reading: Reading) -> List<Lot> {
  claim every lot: Lot {
    result.has(lot)
      == (shed.under_way.has(lot)
        and lot.id != id
        and shed.reaches(:enter(id, :remove_reading(reading)), lot.id))
  }

  removal = Entry.remove_reading(reading)
  shed.under_way.filter(lot => lot.id != id and spreads_to(shed, id, removal, lot.id))
}

// The entry as a batch is given it. A corrected reading keeps the mark of the one that it replaces.
pub fn with_mark_kept(shed: Shed, entry: Entry) -> Entry {
  claim if entry is :correct(seen, meant) {
    result is :correct(replaced, kept)
      and replaced == seen
      and kept == Reading { ..meant, share: kept.share }
      and kept.share?.number == seen.share?.number
  } else {
    result == entry
  }

  // Its mark covers each batch that shared the wrong one, and no other already has a copy of it.
  claim if result is :correct(seen, kept) {
    every id: Id {
      if has_copy(shed, id, seen) {
        kept.share is some(share) and share.ids.has(id)
      } else {
        not has_copy(shed, id, kept)
      }
    }
  }

  :correct(wrong, typed) = entry else return entry
  right = Reading { ..typed, share: wrong.share }
  share = wrong.share else return :correct(wrong, right)
  if right == wrong or share.ids.all(id => not has_copy(shed, id, right)) {
    return :correct(wrong, right)
  }

  // Copies part when one is sown and misses a correction. Making them equal doesn't join them
  // again.
  ids = share.ids.filter(id => has_copy(shed, id, wrong))
  :correct(wrong, Reading { ..right, share: Share { ..share, ids } })
}

// Refuses a change to a shared reading unless each batch that it has `reached` would take its
// entry. An entry for one batch alone passes, and that batch then gives its own reason.
pub fn check_all_accept(shed: Shed, change: Change, reached: [Id], entry: Entry) {
  claim succeeds
    == (is_for_one(change, reached)
      or (not has_lost_a_batch(shed, change) and every lot in shed.under_way {
        not reached.has(lot.id)
          or (lot.batch.soak is not none and after(lot.batch, entry) is not none)
      }))

  claim if not is_for_one(change, reached)
      and not has_lost_a_batch(shed, change)
      and entry is :measure(reading) {
    if first_objection(shed, reached, reading.at) is some(why) { fails why } else { succeeds }
  }

  if is_for_one(change, reached) { return }
  if has_lost_a_batch(shed, change) { fail Refusal.one_has_gone }
  for lot in shed.under_way {
    if reached.has(lot.id) { check_one_accepts(lot, entry) }
  }
}

fn is_for_one(change: Change, reached: [Id]) -> Bool {
  change is :enter(id, _) and reached.all(other => other == id)
}

// A new reading needs every batch that she ticked. An Undo just leaves out one that has gone.
fn has_lost_a_batch(shed: Shed, change: Change) -> Bool {
  change is :measure_together(ids, _) and ids.any(id => shed.lot(id) is none)
}

// Tries the entry on a copy of the batch, and puts the batch's name in any refusal.
fn check_one_accepts(take lot: Lot, entry: Entry) {
  // A batch that isn't soaking yet would ignore the entry, while the others took it.
  if lot.batch.soak is none { fail Refusal.before_start_of(lot.name) }
  lot.batch.enter(entry) catch refusal {
    fail match (entry, refusal) {
      (:measure(_), :time_taken) => Refusal.time_taken_in(lot.name)
      (:measure(_), _) => Refusal.before_start_of(lot.name)
      (_, :time_taken) => Refusal.new_time_taken_in(lot.name)
      (_, :before_start) => Refusal.new_time_before(lot.name)
      else => refusal
    }
  }
}

// The rest are the terms that the claims about sharing are stated in.

pub spec fn is_logged(batch: Batch, reading: Reading) -> Bool {
  batch.soak is some(soak) and soak.readings.all.has(reading)
}

spec fn has_reading_at(batch: Batch, at: Minute) -> Bool {
  batch.soak is some(soak) and any logged in soak.readings.all { logged.at == at }
}

// Its soak had started by that minute, and has no reading for it.
pub spec fn has_room_at(batch: Batch, at: Minute) -> Bool {
  batch.soak is some(soak) and soak.start() <= at and not has_reading_at(batch, at)
}

pub spec fn all_have_room(shed: Shed, ids: [Id], at: Minute) -> Bool {
  every id in ids { shed.lot(id) is some(lot) and has_room_at(lot.batch, at) }
}

// The refusal of a new reading names the first in the round that has no room for it, and says why.
pub spec fn first_objection(shed: Shed, ids: [Id], at: Minute) -> Refusal? {
  first = try shed.under_way.first_where(lot => ids.has(lot.id) and not has_room_at(lot.batch, at))
  if has_reading_at(first.batch, at) {
    Refusal.time_taken_in(first.name)
  } else {
    Refusal.before_start_of(first.name)
  }
}
