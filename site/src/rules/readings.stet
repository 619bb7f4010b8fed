// The log of water temperatures. It holds only what was typed, with no running total, so a
// correction leaves no trace of the mistake.
import json { Json }
import ./batch_id { Id }
import ./refusal { Refusal }
import ./units { Celsius, Minute }

// The mark on each copy of a reading that was entered for several batches. `number` tells it from
// any other such reading, and `ids` are the only batches that can share it.
pub data Share is Json { number: Int, ids: List<Id> }

pub data Reading is Json { at: Minute, celsius: Celsius, share: Share? = none }

// The readings are in the order that they were typed. The first is from when the seed went in.
pub type Readings { pub readonly all: List<Reading> } where all.size >= 1
  claim every i in 1..@all.size { @all[0].at < @all[i].at }
  // allow(slow-guard): A soak has a few dozen readings.
  claim every i in 0..@all.size {
    every j in 0..i { @all[j].at != @all[i].at }
  }

pub Readings is Json

pub fn Readings.new(first: Reading) -> Readings { Readings { all: [first] } }

pub fn Readings.start(self) -> Minute {
  claim @all.any(it => it.at == result) and @all.all(it => it.at >= result)

  @all[0].at
}

pub fn Readings.position(self, at: Minute) -> Size? {
  claim if result is some(i) {
    i < @all.size and @all[i].at == at
  } else {
    @all.all(it => it.at != at)
  }

  @all.find_where(reading => reading.at == at)
}

// A reading holds until the next one is taken. Before the start, this gives the first.
pub fn Readings.in_force(self, minute: Int) -> Reading {
  claim @all.has(result)
  claim if minute >= @start() { result.at <= minute } else { result == @all[0] }
  claim every other in @all { other.at <= result.at or other.at > minute }

  var latest = @all[0]
  for reading in @all {
    if latest.at < reading.at <= minute { latest = reading }
  }

  latest
}

pub fn Readings.add(edit self, reading: Reading) {
  claim succeeds == (reading.at > old @start() and old @position(reading.at) is none)
  claim @all == if succeeds { old @all + [reading] } else { old @all }

  if @position(reading.at) is not none { fail Refusal.time_taken }
  if reading.at < @start() { fail Refusal.before_start }
  @all.push(reading)
}

// Where a reading is, if it's still as she saw it.
fn Readings.locate(self, seen: Reading) -> Size {
  position = @position(seen.at) else fail Refusal.no_such_reading
  if @all[position] != seen { fail Refusal.changed_since }
  position
}

// Changing the first reading's time moves the start.
pub fn Readings.correct(edit self, wrong: Reading, right: Reading) {
  // It's refused only if that reading has gone or changed, or its new time clashes with another's.
  claim succeeds
    == (old @all.has(wrong) and every other in old @all {
      other.at == wrong.at
        or if wrong.at == old @start() {
          right.at < other.at
        } else {
          right.at != other.at and right.at > old @start()
        }
    })

  claim if fails { identical(self, old self) }
  claim if succeeds {
    @all == (old @all).map(it => if it == wrong { right } else { it })
  }

  position = @locate(wrong)
  if right.at != wrong.at and @position(right.at) is not none { fail Refusal.time_taken }
  if position > 0 and right.at < @start() { fail Refusal.before_start }
  if position == 0 and @all.any(it => it.at != wrong.at and it.at < right.at) {
    fail Refusal.start_too_late
  }

  @all[position] = right
}

pub fn Readings.remove(edit self, reading: Reading) {
  claim if fails { identical(self, old self) }
  claim if succeeds {
    @position(reading.at) is none and @all.size == old @all.size - 1
  }

  claim @start() == old @start()
  claim succeeds == (reading.at != old @start() and old @all.has(reading))
  claim every other in old @all { other == reading or @all.has(other) }

  position = @locate(reading)
  if position == 0 { fail Refusal.start_is_needed }
  _ = @all.remove(position)
}
