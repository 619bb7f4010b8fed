// All her batches: those that are under way, and those that she has sown.
import json { Json }
import unicode
import ./batch { Batch, Entry, after }
import ./batch_id { Id, first_id }
import ./readings { Reading, Share }
import ./refusal { Refusal }
import ./targets { Targets }
import ./units { Minute }

const most_under_way = 6
const longest_name = 30

// A batch with its label.
pub data Lot is Json { key id: Id, name: Text, batch: Batch }

pub data Sown is Json { lot: Lot, at: Minute }

// `past` has the last sown first. `next_share` is the number for the next shared reading.
pub type Shed {
  pub readonly under_way: List<Lot>,
  pub readonly past: List<Sown>,
  pub readonly next_id: Id,
  pub readonly next_share: Int = 1,
}
  claim @under_way.size <= 6
  // Those under way are in the order added.
  // allow(slow-guard): There are at most six.
  claim every i in 0..@under_way.size {
    every j in 0..i { @under_way[j].id < @under_way[i].id }
  }
  // Each id stands for one batch.
  claim every lot in @under_way { lot.id < @next_id }
  // allow(slow-guard): The inner loop has at most six.
  claim every sown in @past {
    sown.lot.id < @next_id and every lot in @under_way { lot.id != sown.lot.id }
  }
  // allow(slow-guard): She sows a few batches a year.
  claim every i in 0..@past.size {
    every j in 0..i { @past[j].lot.id != @past[i].lot.id }
  }

pub Shed is Json

// This isn't a claim of the type, or a change in Unicode's rules could make a save unreadable.
spec fn names_differ(shed: Shed) -> Bool {
  every one in shed.under_way {
    every other in shed.under_way { one.id == other.id or not is_same_name(one.name, other.name) }
  }
}

pub fn Shed.new(name: Str, batch: Batch) -> Shed {
  claim names_differ(result) and result.lot(first_id)?.batch == batch

  Shed { under_way: [Lot { id: first_id, name, batch }], past: [], next_id: first_id + 1 }
}

// It's none unless the batch is under way.
pub fn Shed.lot(self, id: Id) -> Lot? {
  claim every lot: Lot { (result == lot) == (lot.id == id and @under_way.has(lot)) }

  @under_way.first_where(lot => lot.id == id)
}

pub fn Shed.is_sown(self, id: Id) -> Bool { @past.any(sown => sown.lot.id == id) }

// The batches that can be offered a reading that's taken for `id`, in the round's order.
pub fn Shed.others_in_water(self, id: Id) -> List<Lot> {
  claim every lot: Lot {
    result.has(lot)
      == (@under_way.has(lot)
        and lot.id != id
        and lot.batch.soak is some(soak)
        and soak.drained_at is none)
  }

  claim every i in 1..result.size { result[i - 1].id < result[i].id }

  @under_way.filter(
    lot => lot.id != id and lot.batch.soak is not none and not lot.batch.is_drained()
  )
}

// The batch is under way, and has this shared reading just as it is.
pub fn Shed.has_part_in(self, id: Id, reading: Reading) -> Bool {
  reading.share is some(share)
    and share.ids.has(id)
    and @lot(id)?.batch.soak is some(soak)
    and soak.readings.all.has(reading)
}

fn Shed.shares(self, id: Id, other: Id, reading: Reading) -> Bool {
  @has_part_in(id, reading) and @has_part_in(other, reading)
}

// The other batches that a change to this reading of `id` would reach, in the round's order.
pub fn Shed.others_sharing(self, id: Id, reading: Reading) -> List<Lot> {
  claim every lot: Lot {
    result.has(lot)
      == (@under_way.has(lot)
        and lot.id != id
        and @is_subject(:enter(id, :remove_reading(reading)), lot.id))
  }

  @under_way.filter(lot => lot.id != id and @shares(id, lot.id, reading))
}

// Everything that she can do to her batches. `restore_reading` undoes a removal from `ids`.
pub type Change =
  | enter(id: Id, entry: Entry)
  | measure_together(ids: List<Id>, reading: Reading)
  | restore_reading(id: Id, ids: List<Id>, reading: Reading)
  | add(name: Text, on_show: Id?)
  | rename(id: Id, name: Text)
  | sow(id: Id, at: Minute)
  | reopen(Id)
  | delete(Id)

// Whether a change is made for this batch.
pub fn Shed.is_subject(self, change: Change, id: Id) -> Bool {
  // An entry is made for another batch only if it mends a reading that was entered for both, and
  // that both are under way and still have.
  claim if change is :enter(one, entry) {
    result
      == (id == one
        or (entry is :correct(seen, _) | :remove_reading(seen)
          and seen.share is some(share)
          and every each in [one, id] {
            share.ids.has(each) and @lot(each) is some(lot) and is_logged(lot.batch, seen)
          }))
  }

  match change {
    :enter(one, :correct(seen, _) | :remove_reading(seen)) => id == one or @shares(one, id, seen)
    :measure_together(ids, _) | :restore_reading(_, ids, _) => ids.has(id)
    :add(_, _) => id == @next_id
    :enter(one, _) | :rename(one, _) | :sow(one, _) | :reopen(one) | :delete(one) => id == one
  }
}

// The batches under way that a change is made for, in the round's order.
pub fn Shed.subjects(self, change: Change) -> List<Lot> {
  @under_way.filter(lot => @is_subject(change, lot.id))
}

pub spec fn may_be_named(shed: Shed, id: Id, typed: Str) -> Bool {
  1 <= unicode.grapheme_count(unicode.trim(typed)) <= 30 and every lot in shed.under_way {
    lot.id == id or not is_same_name(lot.name, unicode.trim(typed))
  }
}

// The entry that a change gives to each batch that it's made for, if it's that kind of change.
pub fn Shed.entry_in(self, change: Change) -> Entry? {
  match change {
    :enter(_, entry) => @as_kept(entry)
    :measure_together(ids, reading) => Entry.measure(@marked(ids, reading))
    :restore_reading(_, _, reading) => Entry.measure(reading)
    else => none
  }
}

// The batch that she's at, and any that she ticked, is under way, and none that the change is made
// for refuses its entry.
pub spec fn is_accepted(shed: Shed, change: Change, entry: Entry) -> Bool {
  is_under_way = match change {
    :measure_together(ids, _) => every id in ids { shed.lot(id) is not none }
    :enter(id, _) | :restore_reading(id, _, _) => shed.lot(id) is not none
    else => false
  }

  is_under_way and every id: Id {
    if shed.is_subject(change, id) and shed.lot(id) is some(lot) {
      after(lot.batch, entry) is not none and (lot.batch.soak is not none or change is :enter(_, _))
    }
  }
}

// Each batch under way that the change is made for has taken its entry, and no other has changed.
pub spec fn reaches_just_its_own(was: Shed, change: Change, entry: Entry, now: Shed) -> Bool {
  now.past == was.past and every id: Id {
    if was.is_subject(change, id) and was.lot(id) is some(lot) {
      after(lot.batch, entry) returns _
        and after(lot.batch, entry) is some(batch)
        and now.lot(id) == Lot { ..lot, batch }
    } else {
      now.lot(id) == was.lot(id)
    }
  }
}

pub fn Shed.apply(edit self, change: Change) {
  claim if fails { identical(self, old self) }
  claim if names_differ(old self) { names_differ(self) }

  // It changes only the batches that it was made for.
  claim every id: Id { old @is_subject(change, id) or @lot(id) == old @lot(id) }
  claim every sown: Sown {
    old @is_subject(change, sown.lot.id) or @past.has(sown) == old @past.has(sown)
  }

  // An entry reaches all of those batches or none.
  claim if old @entry_in(change) is some(entry) {
    succeeds == is_accepted(old self, change, entry)
      and (fails or reaches_just_its_own(old self, change, entry, self))
  }

  // Only deleting loses a batch, and no new batch ever gets an old one's id.
  claim every id: Id {
    if change is not :delete(_) and (old @lot(id) is not none or old @is_sown(id)) {
      @lot(id) is not none or @is_sown(id)
    }
  }

  claim @next_id >= old @next_id

  match change {
    :enter(id, entry) => @enter(id, entry)
    :measure_together(ids, reading) => @measure_together(ids, reading)
    :restore_reading(id, ids, reading) => @restore_reading(id, ids, reading)
    :add(name, on_show) => @add(name, on_show)
    :rename(id, name) => @rename(id, name)
    :sow(id, at) => @sow(id, at)
    :reopen(id) => @reopen(id)
    :delete(id) => @delete(id)
  }
}

fn Shed.enter(edit self, id: Id, entry: Entry) {
  claim if fails { identical(self, old self) }
  claim if names_differ(old self) { names_differ(self) }
  claim succeeds == is_accepted(old self, :enter(id, entry), old @as_kept(entry))
  claim fails or reaches_just_its_own(old self, :enter(id, entry), old @as_kept(entry), self)
  claim @next_id == old @next_id
    and @next_share == old @next_share
    and @under_way.size == old @under_way.size

  // No batch under way is left with a shared reading that she has removed or put right.
  claim if succeeds and entry is :remove_reading(seen) and old @has_part_in(id, seen) {
    every other: Id { not @has_part_in(other, seen) }
  }

  // The batches that shared the wrong reading now share the right one, and no others do.
  claim if succeeds
      and entry is :correct(wrong, typed)
      and old @has_part_in(id, wrong)
      and old @as_kept(entry) is :correct(_, right) {
    right.at == typed.at and right.celsius == typed.celsius and every other: Id {
      @has_part_in(other, right) == old @has_part_in(other, wrong)
        and (right == wrong or not @has_part_in(other, wrong))
    }
  }

  position = @locate(id)
  ids = @subjects(:enter(id, entry)).map(lot => lot.id)

  // The proof is much quicker for knowing this.
  prove every other: Id {
    ids.has(other) == (@is_subject(:enter(id, entry), other) and @lot(other) is not none)
  }

  kept = @as_kept(entry)
  if ids.any(other => other != id) {
    @enter_together(ids, kept)
  } else {
    @under_way[position].batch.enter(kept)
  }
}

// The entry as a batch is given it. A corrected reading keeps the mark of the one that it replaces.
pub fn Shed.as_kept(self, entry: Entry) -> Entry {
  claim if entry is :correct(seen, meant) {
    result is :correct(replaced, kept)
      and replaced == seen
      and kept == Reading { ..meant, share: kept.share }
      and kept.share?.number == seen.share?.number
  } else {
    result == entry
  }

  // Its mark covers each batch that shared the wrong one, and no other already has a part in it.
  claim if result is :correct(seen, kept) {
    every id: Id {
      if @has_part_in(id, seen) {
        kept.share is some(share) and share.ids.has(id)
      } else {
        not @has_part_in(id, kept)
      }
    }
  }

  :correct(wrong, typed) = entry else return entry
  right = Reading { ..typed, share: wrong.share }
  share = wrong.share else return :correct(wrong, right)
  if right == wrong or share.ids.all(id => not @has_part_in(id, right)) {
    return :correct(wrong, right)
  }

  // Copies part when one is sown and misses a correction. Making them equal doesn't join them
  // again.
  ids = share.ids.filter(id => @has_part_in(id, wrong))
  :correct(wrong, Reading { ..right, share: Share { ..share, ids } })
}

pub spec fn is_logged(batch: Batch, reading: Reading) -> Bool {
  batch.soak is some(soak) and soak.readings.all.has(reading)
}

spec fn has_reading_at(batch: Batch, at: Minute) -> Bool {
  batch.soak is some(soak) and any logged in soak.readings.all { logged.at == at }
}

// Its soak had started by that minute, and has no reading for it.
pub spec fn has_room_at(batch: Batch, at: Minute) -> Bool {
  batch.soak is some(soak) and soak.start() <= at and not has_reading_at(batch, at)
}

pub spec fn all_have_room(shed: Shed, ids: [Id], at: Minute) -> Bool {
  every id in ids { shed.lot(id) is some(lot) and has_room_at(lot.batch, at) }
}

// The reading, as the next one to be shared by these batches.
pub fn Shed.marked(self, ids: [Id], reading: Reading) -> Reading {
  claim result.at == reading.at and result.celsius == reading.celsius

  Reading { ..reading, share: Share { number: @next_share, ids } }
}

fn Shed.measure_together(edit self, ids: [Id], typed: Reading) {
  spec reading = old @marked(ids, typed)
  claim succeeds == all_have_room(old self, ids, reading.at)

  // Each that she chose is just as if she had typed the reading there, and no other changes.
  claim identical(@past, old @past)
    and @next_id == old @next_id
    and @under_way.size == old @under_way.size
  claim if fails { identical(self, old self) }
  claim if names_differ(old self) { names_differ(self) }
  claim every id: Id { ids.has(id) or @lot(id) == old @lot(id) }
  claim if succeeds {
    every id: Id {
      if ids.has(id) {
        old @lot(id) is some(was)
          and after(was.batch, :measure(reading)) returns _
          and after(was.batch, :measure(reading)) is some(batch)
          and @lot(id) == Lot { ..was, batch }
      }
    }
  }

  claim if succeeds {
    every lot in @under_way { not ids.has(lot.id) or is_logged(lot.batch, reading) }
  }

  // A refusal names the first in the round that has no room for it, and says why.
  claim if (every id in ids { old @lot(id) is not none })
      and (old @under_way).first_where(
        lot => ids.has(lot.id) and not has_room_at(lot.batch, reading.at)
      ) is some(first) {
    if has_reading_at(first.batch, reading.at) {
      fails Refusal.time_taken_in(name) and name == first.name
    } else {
      fails Refusal.before_start_of(name) and name == first.name
    }
  }

  if ids.any(id => @lot(id) is none) { fail Refusal.one_has_gone }
  @enter_together(ids, :measure(@marked(ids, typed)))
  @next_share += 1
}

// It's refused if `id`, where she removed it, is no longer under way. Any other is just left out.
fn Shed.restore_reading(edit self, id: Id, ids: [Id], reading: Reading) {
  spec change = Change.restore_reading(id, ids, reading)
  claim if fails { identical(self, old self) }
  claim if names_differ(old self) { names_differ(self) }
  claim succeeds == is_accepted(old self, change, :measure(reading))
  claim fails or reaches_just_its_own(old self, change, :measure(reading), self)

  _ = @locate(id)
  @enter_together(ids, :measure(reading))
}

// A batch goes from `was` to `now` when an entry is accepted for the batches `ids`.
spec fn is_shared_with(was: Lot, ids: [Id], entry: Entry, now: Lot) -> Bool {
  if not ids.has(was.id) { return now == was }
  now.id == was.id
    and now.name == was.name
    and was.batch.soak is not none
    and after(was.batch, entry) returns _
    and after(was.batch, entry) == now.batch
}

fn Shed.enter_together(edit self, ids: [Id], entry: Entry) {
  claim succeeds == every id: Id {
    if ids.has(id) and old @lot(id) is some(was) {
      was.batch.soak is not none and after(was.batch, entry) is not none
    }
  }

  claim if fails { identical(self, old self) }
  claim if names_differ(old self) { names_differ(self) }
  claim identical(@past, old @past)
    and @next_id == old @next_id
    and @next_share == old @next_share
    and @under_way.size == old @under_way.size
  claim if succeeds {
    every id: Id {
      if old @lot(id) is some(was) {
        @lot(id) is some(now) and is_shared_with(was, ids, entry, now)
      } else {
        @lot(id) is none
      }
    }
  }

  // A new reading is refused by the first in the round that has no room for it.
  claim if entry is :measure(reading)
      and (old @under_way).first_where(
        lot => ids.has(lot.id) and not has_room_at(lot.batch, reading.at)
      ) is some(first) {
    if has_reading_at(first.batch, reading.at) {
      fails Refusal.time_taken_in(name) and name == first.name
    } else {
      fails Refusal.before_start_of(name) and name == first.name
    }
  }

  // The round is replaced only once every batch has agreed.
  var lots = List<Lot>()
  for i, lot in @under_way {
    invariant lots.size == i
      and every j in 0..i { is_shared_with(@under_way[j], ids, entry, lots[j]) }

    lots.push(if ids.has(lot.id) { entered(lot, entry) } else { lot })
  }

  @under_way = lots
}

fn entered(take lot: Lot, entry: Entry) -> Lot {
  // A batch that isn't soaking yet would ignore the entry, while the others took it.
  if lot.batch.soak is none { fail Refusal.before_start_of(lot.name) }
  lot.batch.enter(entry) catch refusal {
    fail match (entry, refusal) {
      (:measure(_), :time_taken) => Refusal.time_taken_in(lot.name)
      (:measure(_), _) => Refusal.before_start_of(lot.name)
      (_, :time_taken) => Refusal.new_time_taken_in(lot.name)
      (_, :before_start) => Refusal.new_time_before(lot.name)
      else => refusal
    }
  }

  lot
}

fn Shed.add(edit self, typed: Str, on_show: Id?) {
  claim succeeds == (old @under_way.size < 6 and may_be_named(old self, old @next_id, typed))
  spec empty = Batch { targets: old @targets_for_new(on_show) }
  claim if succeeds {
    @under_way
      == old @under_way + [Lot { id: old @next_id, name: unicode.trim(typed), batch: empty }]
  }

  @check_room()
  name = @free_name(typed, @next_id)
  @under_way.push(Lot { id: @next_id, name, batch: Batch { targets: @targets_for_new(on_show) } })
  @next_id += 1
}

fn Shed.targets_for_new(self, on_show: Id?) -> Targets {
  if on_show is some(id) and @lot(id) is some(lot) { return lot.batch.targets }
  @past.first()?.lot.batch.targets else Targets {}
}

fn Shed.rename(edit self, id: Id, typed: Str) {
  claim succeeds == (old @lot(id) is not none and may_be_named(old self, id, typed))
  claim if succeeds and old @lot(id) is some(was) {
    @lot(id) == Lot { ..was, name: unicode.trim(typed) }
  }

  position = @locate(id)
  @under_way[position].name = @free_name(typed, id)
}

fn Shed.sow(edit self, id: Id, at: Minute) {
  claim if old @lot(id) is some(lot) and lot.batch.is_sprouting_open(at) {
    succeeds and @lot(id) is none and @past == [Sown { lot, at }] + old @past
  } else {
    fails
  }

  position = @locate(id)
  if not @under_way[position].batch.is_sprouting_open(at) { fail Refusal.sprouting_closed }
  lot = @under_way.remove(position)
  @past.insert(0, Sown { lot, at })
}

fn Shed.reopen(edit self, id: Id) {
  claim succeeds
    == (old @under_way.size < 6 and any sown in old @past {
      sown.lot.id == id
        and every lot in old @under_way { not is_same_name(lot.name, sown.lot.name) }
    })

  claim if succeeds {
    every sown in old @past { sown.lot.id != id or @lot(id) == sown.lot }
  }

  if @lot(id) is not none { fail Refusal.batch_reopened }
  position = @past.find_where(sown => sown.lot.id == id) else fail Refusal.batch_deleted
  @check_room()
  if @is_taken(@past[position].lot.name, id) { fail Refusal.name_taken }
  place = @under_way.find_where(lot => lot.id > id) else @under_way.size
  @under_way.insert(place, @past.remove(position).lot)
}

pub fn Shed.delete(edit self, id: Id) {
  claim succeeds == (old @lot(id) is not none or old @is_sown(id))
  claim @lot(id) is none and not @is_sown(id)

  if @past.find_where(sown => sown.lot.id == id) is some(position) {
    _ = @past.remove(position)
  } else {
    _ = @under_way.remove(@locate(id))
  }
}

// Where a batch is, if it's still under way.
fn Shed.locate(self, id: Id) -> Size {
  @under_way.find_where(lot => lot.id == id)
    else fail if @is_sown(id) { Refusal.batch_sown } else { Refusal.batch_deleted }
}

fn Shed.check_room(self) {
  if @under_way.size >= most_under_way { fail Refusal.no_room }
}

// The name that she typed, trimmed, if the batch `id` may have it.
fn Shed.free_name(self, typed: Str, id: Id) -> Text {
  name = unicode.trim(typed)
  if not (1 <= unicode.grapheme_count(name) <= longest_name) { fail Refusal.name_length }
  if @is_taken(name, id) { fail Refusal.name_taken }
  name
}

fn Shed.is_taken(self, name: Str, except: Id) -> Bool {
  @under_way.any(lot => lot.id != except and is_same_name(lot.name, name))
}

fn is_same_name(one: Str, other: Str) -> Bool { unicode.name_key(one) == unicode.name_key(other) }
