// How the soak and the sprouting fit before the sowing.
import ./batch { Batch }
import ./forecast
import ./readings { Reading }
import ./units { Degrees, Minute, day, hour }

// Before there's a reading, plans go by water like this.
pub const typical_water: Degrees = 12.0

// After a count that falls short, the seed gets this much longer.
const recount_wait = 12 * hour

// Sprouting is timed up to `count_at`, which is when the next count is due, or when one met the
// goal. `sprouted` is the same, but none from when a count falls due until she makes it.
pub data Schedule { soaked: Minute, drained: Minute, count_at: Int, sprouted: Int? }

fn sprouting_time(batch: Batch) -> Int { batch.targets.sprout_hours * hour }

// Sprouting runs from the draining, so seed that's left in the tub falls further behind.
pub fn expected(batch: Batch, now: Minute) -> Schedule? {
  claim result?.soaked
    == if batch.soak is some(soak) {
      forecast.expected_finish(soak, batch.targets.warmth(), now)
    } else {
      none
    }

  claim if result is some(schedule) and batch.soak is some(soak) {
    schedule.drained == (soak.drained_at else max(schedule.soaked, now))
  }

  claim if result is some(schedule) {
    by_the_clock = schedule.drained + batch.targets.sprout_hours * 60
    schedule.count_at == match batch.latest_sample() {
      none => by_the_clock
      some(sample) if batch.is_count_short() => max(by_the_clock, sample.at + 12 * 60)
      some(sample) => sample.at
    }
  }

  claim if result is some(schedule) {
    if schedule.sprouted is some(at) {
      at == schedule.count_at
    } else {
      not batch.is_count_good() and schedule.count_at <= now
    }
  }

  // Seed is only shown as already sprouted once it has had its warmth, has been drained, and has
  // met her goal in a count.
  claim if result is some(schedule) and not batch.is_drained() {
    schedule.sprouted is some(at) and at > now
  }

  claim if result?.sprouted is some(at) and at <= now {
    batch.is_sprouting_open(now) and batch.is_count_good()
  }

  soak = try batch.soak
  soaked = try forecast.expected_finish(soak, batch.targets.warmth(), now)
  drained = soak.drained_at else max(soaked, now)
  count_at = counting_time(batch, drained)
  sprouted: Int? = if now < count_at or batch.is_count_good() { count_at } else { none }
  Schedule { soaked, drained, count_at, sprouted }
}

// What she has counted overrules the clock.
fn counting_time(batch: Batch, drained: Minute) -> Int {
  by_the_clock = drained + sprouting_time(batch)
  sample = batch.latest_sample() else return by_the_clock
  if sample.says_sow(batch.targets.sprouted_percent) { return sample.at }
  max(by_the_clock, sample.at + recount_wait)
}

// The last minute at which seed could go into typical water, and have sprouted by `sowing`.
pub fn latest_start(batch: Batch, sowing: Int) -> Int {
  spec drain_by = sowing - batch.targets.sprout_hours * 60
  claim (drain_by - result - 1) * typical_water.units
    < batch.targets.warmth()
    <= (drain_by - result) * typical_water.units

  sowing - sprouting_time(batch) - batch.targets.warmth().ceil_div(typical_water.units)
}

// How warm the water has to be from now on, for the seed to have sprouted by `sowing`.
pub fn catch_up_temperature(batch: Batch, now: Minute, sowing: Int) -> Degrees? {
  missing = batch.targets.warmth() - batch.warmth(now)
  forecast.temperature_to_gather(missing, sowing - sprouting_time(batch) - now)
}

test "sprouting follows the target, or the draining if that's late" {
  var batch = Batch {}
  batch.enter(:start(Reading { at: 0, celsius: 10.0 }))
  sprouted = 11 * day + 12 * hour
  expect expected(batch, day)
    == Schedule { soaked: 10 * day, drained: 10 * day, count_at: sprouted, sprouted }
  expect expected(batch, 12 * day)?.sprouted == 13 * day + 12 * hour
  expect catch_up_temperature(batch, 4 * day, 9 * day + 12 * hour) == 15.0
  batch.enter(:drain(12 * day))
  count_at = 13 * day + 12 * hour
  expect expected(batch, count_at - 1)?.sprouted == count_at
  expect expected(batch, 20 * day)
    == Schedule { soaked: 10 * day, drained: 12 * day, count_at, sprouted: none }
}
