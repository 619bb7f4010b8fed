// All her batches: those that are under way, and those that she has sown. Only this file can write
// the shed. How batches share a reading is in sharing.stet.
import json { Json }
import unicode
import ./batch { Batch, Entry, after }
import ./batch_id { Id, first_id }
import ./readings { Reading }
import ./refusal { Refusal }
import ./sharing
import ./targets { Targets }
import ./units { Minute }

const most_under_way = 6
const longest_name = 30

// A batch with its label.
pub data Lot is Json { key id: Id, name: Text, batch: Batch }

pub data Sown is Json { lot: Lot, at: Minute }

// `past` has the last sown first. `next_share` is the number for the next shared reading.
pub type Shed {
  pub readonly under_way: List<Lot>,
  pub readonly past: List<Sown>,
  pub readonly next_id: Id,
  pub readonly next_share: Int = 1,
}
  claim @under_way.size <= 6
  // Those under way are in the order added.
  // allow(slow-guard): There are at most six.
  claim every i in 0..@under_way.size {
    every j in 0..i { @under_way[j].id < @under_way[i].id }
  }
  // Each id stands for one batch.
  claim every lot in @under_way { lot.id < @next_id }
  // allow(slow-guard): The inner loop has at most six.
  claim every sown in @past {
    sown.lot.id < @next_id and every lot in @under_way { lot.id != sown.lot.id }
  }
  // allow(slow-guard): She sows a few batches a year.
  claim every i in 0..@past.size {
    every j in 0..i { @past[j].lot.id != @past[i].lot.id }
  }

pub Shed is Json

// This isn't a claim of the type, or a change in Unicode's rules could make a save unreadable.
spec fn names_differ(shed: Shed) -> Bool {
  every one in shed.under_way {
    every other in shed.under_way { one.id == other.id or not is_same_name(one.name, other.name) }
  }
}

pub fn Shed.new(name: Str, batch: Batch) -> Shed {
  claim names_differ(result) and result.lot(first_id)?.batch == batch

  Shed { under_way: [Lot { id: first_id, name, batch }], past: [], next_id: first_id + 1 }
}

// It's none unless the batch is under way.
pub fn Shed.lot(self, id: Id) -> Lot? {
  claim every lot: Lot { (result == lot) == (lot.id == id and @under_way.has(lot)) }

  @under_way.first_where(lot => lot.id == id)
}

pub fn Shed.is_sown(self, id: Id) -> Bool { @past.any(sown => sown.lot.id == id) }

// Everything that she can do to her batches. `restore_reading` undoes a removal from `ids`.
pub type Change =
  | enter(id: Id, entry: Entry)
  | measure_together(ids: List<Id>, reading: Reading)
  | restore_reading(id: Id, ids: List<Id>, reading: Reading)
  | add(name: Text, on_show: Id?)
  | rename(id: Id, name: Text)
  | sow(id: Id, at: Minute)
  | reopen(Id)
  | delete(Id)

// Whether a change is made for this batch.
pub fn Shed.reaches(self, change: Change, id: Id) -> Bool {
  match change {
    :enter(one, entry) => id == one or sharing.spreads_to(self, one, entry, id)
    :measure_together(ids, _) | :restore_reading(_, ids, _) => ids.has(id)
    :add(_, _) => id == @next_id
    :rename(one, _) | :sow(one, _) | :reopen(one) | :delete(one) => id == one
  }
}

// The batches under way that a change is made for, in the round's order.
pub fn Shed.reached_by(self, change: Change) -> List<Lot> {
  @under_way.filter(lot => @reaches(change, lot.id))
}

// The entry that a change gives to each batch that it's made for, if it's that kind of change.
pub fn Shed.entry_given_by(self, change: Change) -> Entry? {
  match change {
    :enter(_, entry) => sharing.with_mark_kept(self, entry)
    :measure_together(ids, reading) => Entry.measure(sharing.with_new_mark(self, ids, reading))
    :restore_reading(_, _, reading) => Entry.measure(reading)
    else => none
  }
}

// The batch that she's at, and any that she ticked, is under way, and none that the change is made
// for refuses its entry.
pub spec fn is_accepted(shed: Shed, change: Change, entry: Entry) -> Bool {
  is_under_way = match change {
    :measure_together(ids, _) => every id in ids { shed.lot(id) is not none }
    :enter(id, _) | :restore_reading(id, _, _) => shed.lot(id) is not none
    else => false
  }

  is_under_way and every id: Id {
    if shed.reaches(change, id) and shed.lot(id) is some(lot) {
      after(lot.batch, entry) is not none and (lot.batch.soak is not none or change is :enter(_, _))
    }
  }
}

// Each batch under way that the change is made for has taken its entry, and no other has changed.
pub spec fn reaches_just_its_own(was: Shed, change: Change, entry: Entry, now: Shed) -> Bool {
  now.past == was.past and every id: Id {
    if was.reaches(change, id) and was.lot(id) is some(lot) {
      after(lot.batch, entry) returns _
        and after(lot.batch, entry) is some(batch)
        and now.lot(id) == Lot { ..lot, batch }
    } else {
      now.lot(id) == was.lot(id)
    }
  }
}

pub fn Shed.apply(edit self, change: Change) {
  claim if fails { identical(self, old self) }
  claim if names_differ(old self) { names_differ(self) }

  // It changes only the batches that it was made for.
  claim every id: Id { old @reaches(change, id) or @lot(id) == old @lot(id) }
  claim every sown: Sown {
    old @reaches(change, sown.lot.id) or @past.has(sown) == old @past.has(sown)
  }

  // An entry reaches all of those batches or none.
  claim if old @entry_given_by(change) is some(entry) {
    succeeds == is_accepted(old self, change, entry)
      and (fails or reaches_just_its_own(old self, change, entry, self))
  }

  // Only deleting loses a batch, and no new batch ever gets an old one's id.
  claim every id: Id {
    if change is not :delete(_) and (old @lot(id) is not none or old @is_sown(id)) {
      @lot(id) is not none or @is_sown(id)
    }
  }

  claim @next_id >= old @next_id

  match change {
    :enter(_, _) | :measure_together(_, _) | :restore_reading(_, _, _) => @enter(change)
    :add(name, on_show) => @add(name, on_show)
    :rename(id, name) => @rename(id, name)
    :sow(id, at) => @sow(id, at)
    :reopen(id) => @reopen(id)
    :delete(id) => @delete(id)
  }
}

// Gives the change's entry to every batch that it reaches, or to none.
fn Shed.enter(edit self, change: Change) {
  require change is :enter(_, _) | :measure_together(_, _) | :restore_reading(_, _, _)
  claim if fails { identical(self, old self) }
  claim if names_differ(old self) { names_differ(self) }
  claim if old @entry_given_by(change) is some(entry) {
    succeeds == is_accepted(old self, change, entry)
      and (fails or reaches_just_its_own(old self, change, entry, self))
  }

  // The list of batches stays as it is, and only a new shared reading uses up a mark.
  claim identical(@past, old @past)
    and @next_id == old @next_id
    and @under_way.size == old @under_way.size
  claim @next_share
    == old @next_share + if succeeds and change is :measure_together(_, _) { 1 } else { 0 }

  // A new shared reading that's refused gets the reason that sharing.stet gives.
  claim if change is :measure_together(ids, reading)
      and (every id in ids { old @lot(id) is not none }) {
    if sharing.first_objection(old self, ids, reading.at) is some(why) {
      fails why
    } else {
      succeeds
    }
  }

  if change is :enter(id, _) | :restore_reading(id, _, _) { _ = @locate(id) }
  entry = @entry_given_by(change) else panic("each of these changes gives an entry")
  reached = @reached_by(change).map(lot => lot.id)

  // The proof is much quicker for knowing this.
  prove every id: Id {
    reached.has(id) == (@reaches(change, id) and @lot(id) is not none)
  }

  sharing.check_all_accept(self, change, reached, entry)

  // After that check, only a batch that's reached alone can refuse, so no entry is left half made.
  spec before = @under_way
  for i in 0..@under_way.size {
    invariant @under_way.size == before.size and every j in 0..before.size {
      if j < i and reached.has(before[j].id) {
        has_taken(before[j], entry, @under_way[j])
      } else {
        identical(@under_way[j], before[j])
      }
    }

    if reached.has(@under_way[i].id) { @under_way[i].batch.enter(entry) }
  }

  if change is :measure_together(_, _) { @next_share += 1 }
}

spec fn has_taken(was: Lot, entry: Entry, now: Lot) -> Bool {
  now.id == was.id
    and now.name == was.name
    and after(was.batch, entry) returns _
    and after(was.batch, entry) == now.batch
}

pub spec fn may_be_named(shed: Shed, id: Id, typed: Str) -> Bool {
  1 <= unicode.grapheme_count(unicode.trim(typed)) <= 30 and every lot in shed.under_way {
    lot.id == id or not is_same_name(lot.name, unicode.trim(typed))
  }
}

fn Shed.add(edit self, typed: Str, on_show: Id?) {
  claim succeeds == (old @under_way.size < 6 and may_be_named(old self, old @next_id, typed))
  spec empty = Batch { targets: old @targets_for_new(on_show) }
  claim if succeeds {
    @under_way
      == old @under_way + [Lot { id: old @next_id, name: unicode.trim(typed), batch: empty }]
  }

  @check_room()
  name = @free_name(typed, @next_id)
  @under_way.push(Lot { id: @next_id, name, batch: Batch { targets: @targets_for_new(on_show) } })
  @next_id += 1
}

fn Shed.targets_for_new(self, on_show: Id?) -> Targets {
  if on_show is some(id) and @lot(id) is some(lot) { return lot.batch.targets }
  @past.first()?.lot.batch.targets else Targets {}
}

fn Shed.rename(edit self, id: Id, typed: Str) {
  claim succeeds == (old @lot(id) is not none and may_be_named(old self, id, typed))
  claim if succeeds and old @lot(id) is some(was) {
    @lot(id) == Lot { ..was, name: unicode.trim(typed) }
  }

  position = @locate(id)
  @under_way[position].name = @free_name(typed, id)
}

fn Shed.sow(edit self, id: Id, at: Minute) {
  claim if old @lot(id) is some(lot) and lot.batch.is_sprouting_open(at) {
    succeeds and @lot(id) is none and @past == [Sown { lot, at }] + old @past
  } else {
    fails
  }

  position = @locate(id)
  if not @under_way[position].batch.is_sprouting_open(at) { fail Refusal.sprouting_closed }
  lot = @under_way.remove(position)
  @past.insert(0, Sown { lot, at })
}

fn Shed.reopen(edit self, id: Id) {
  claim succeeds
    == (old @under_way.size < 6 and any sown in old @past {
      sown.lot.id == id
        and every lot in old @under_way { not is_same_name(lot.name, sown.lot.name) }
    })

  claim if succeeds {
    every sown in old @past { sown.lot.id != id or @lot(id) == sown.lot }
  }

  if @lot(id) is not none { fail Refusal.batch_reopened }
  position = @past.find_where(sown => sown.lot.id == id) else fail Refusal.batch_deleted
  @check_room()
  if @is_taken(@past[position].lot.name, id) { fail Refusal.name_taken }
  place = @under_way.find_where(lot => lot.id > id) else @under_way.size
  @under_way.insert(place, @past.remove(position).lot)
}

pub fn Shed.delete(edit self, id: Id) {
  claim succeeds == (old @lot(id) is not none or old @is_sown(id))
  claim @lot(id) is none and not @is_sown(id)

  if @past.find_where(sown => sown.lot.id == id) is some(position) {
    _ = @past.remove(position)
  } else {
    _ = @under_way.remove(@locate(id))
  }
}

// Where a batch is, if it's still under way.
fn Shed.locate(self, id: Id) -> Size {
  @under_way.find_where(lot => lot.id == id)
    else fail if @is_sown(id) { Refusal.batch_sown } else { Refusal.batch_deleted }
}

fn Shed.check_room(self) {
  if @under_way.size >= most_under_way { fail Refusal.no_room }
}

// The name that she typed, trimmed, if the batch `id` may have it.
fn Shed.free_name(self, typed: Str, id: Id) -> Text {
  name = unicode.trim(typed)
  if not (1 <= unicode.grapheme_count(name) <= longest_name) { fail Refusal.name_length }
  if @is_taken(name, id) { fail Refusal.name_taken }
  name
}

fn Shed.is_taken(self, name: Str, except: Id) -> Bool {
  @under_way.any(lot => lot.id != except and is_same_name(lot.name, name))
}

fn is_same_name(one: Str, other: Str) -> Bool { unicode.name_key(one) == unicode.name_key(other) }
