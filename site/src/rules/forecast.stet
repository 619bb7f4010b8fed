// When the soak will end. Each `target` here is an amount of warmth, as `Soak.warmth` gives.
import ./soak { Soak, waiting_never_loses_warmth }
import ./units { Degrees, Minute, hour, last_minute }

// Readings are taken morning and evening.
const reading_interval = 12 * hour

pub fn next_reading_due(soak: Soak, now: Minute) -> Minute {
  claim result == min(soak.readings.in_force(now).at + 12 * 60, last_minute)

  min(soak.readings.in_force(now).at + reading_interval, last_minute)
}

// The minute when the timer gets to the target, going by the readings that there are.
pub fn reaches(soak: Soak, target: Int) -> Minute? {
  require target > 0
  claim every now: Minute {
    (result is some(minute) and minute <= now) == (soak.warmth(now) >= target)
  }

  prove every earlier: Minute {
    every later: Minute {
      if earlier <= later { soak.warmth(earlier) <= soak.warmth(later) }
    }
  } by {
    if earlier <= later { waiting_never_loses_warmth(soak, earlier, later) }
  }

  var short: Minute = soak.start(), enough: Minute = last_minute
  if soak.warmth(enough) < target { return none }
  while enough - short > 1 {
    invariant short < enough and soak.warmth(short) < target <= soak.warmth(enough)

    middle = (short + enough) / 2
    if soak.warmth(middle) < target { short = middle } else { enough = middle }
  }

  enough
}

// The average of the last two readings, which are usually a morning's and an evening's.
pub fn usual_temperature(soak: Soak, now: Minute) -> Degrees {
  spec last = soak.readings.in_force(now)
  spec both = last.celsius.units + soak.readings.in_force(last.at - 1).celsius.units
  claim both <= 2 * result.units <= both + 1

  latest = soak.readings.in_force(now)
  previous = soak.readings.in_force(latest.at - 1)
  Degrees.units((latest.celsius.units + previous.celsius.units).ceil_div(2))
}

// The latest reading is trusted until the next is due, and the usual temperature after that. Going
// by the latest alone would swing the finish by days, between a cold morning and a mild evening.
// It's none if the seed isn't on its way to the target.
pub fn expected_finish(soak: Soak, target: Int, now: Minute) -> Minute? {
  require target > 0

  // The forecast never calls the soak over while it's short, or promises more of one that's done.
  claim (result is some(finish) and finish <= now) == (soak.warmth(now) >= target)

  // It's the first minute at which the timer would reach the target, in the water that's expected.
  spec trusted = max(now, next_reading_due(soak, now))
  spec usual = if soak.is_drained() { 0 } else { usual_temperature(soak, now).units }
  claim every minute: Minute {
    (result is some(finish) and finish <= minute)
      == (soak.warmth(min(minute, trusted)) + usual * max(0, minute - trusted) >= target)
  }

  horizon = max(now, next_reading_due(soak, now))
  missing = target - soak.warmth(horizon)
  if missing <= 0 { return reaches(soak, target) }
  pace = usual_temperature(soak, now).units
  if soak.is_drained() or pace == 0 { return none }
  Minute.of(horizon + missing.ceil_div(pace))
}

// The coolest water that would gather the `missing` warmth within this many minutes.
pub fn temperature_to_gather(missing: Int, minutes: Int) -> Degrees? {
  claim (result is none) == (missing <= 0 or minutes <= 0)
  claim if result is some(water) {
    (water.units - 1) * minutes < missing <= water.units * minutes
  }

  if missing <= 0 or minutes <= 0 { return none }
  Degrees.units(missing.ceil_div(minutes))
}
