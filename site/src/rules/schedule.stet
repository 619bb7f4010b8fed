// How the soak and the sprouting fit before the sowing.
import ./batch { Batch }
import ./forecast
import ./readings { Reading }
import ./units { Degrees, Minute, day, hour }

// Before there's a reading, plans go by water like this.
pub const typical_water: Degrees = 12.0

// After a count that falls short, the seed gets this much longer.
const recount_wait = 12 * hour

pub data Schedule { soaked: Minute, drained: Minute, sprouted: Int }

fn sprouting_time(batch: Batch) -> Int { batch.targets.sprout_hours * hour }

// Sprouting runs from the draining, so seed that's left in the tub falls further behind.
pub fn expected(batch: Batch, now: Minute) -> Schedule? {
  claim if result is some(schedule) and not batch.is_drained() { schedule.sprouted > now }

  soak = try batch.soak
  soaked = try forecast.expected_finish(soak, batch.targets.warmth(), now)
  drained = soak.drained_at else max(soaked, now)
  Schedule { soaked, drained, sprouted: sprouted_by(batch, drained) }
}

// What she has counted overrules the clock.
fn sprouted_by(batch: Batch, drained: Minute) -> Int {
  by_the_clock = drained + sprouting_time(batch)
  sample = batch.latest_sample() else return by_the_clock
  if sample.says_sow(batch.targets.sprouted_percent) { return sample.at }
  max(by_the_clock, sample.at + recount_wait)
}

// The last minute at which seed could go into typical water, and have sprouted by `sowing`.
pub fn latest_start(batch: Batch, sowing: Int) -> Int {
  sowing - sprouting_time(batch) - batch.targets.warmth().ceil_div(typical_water.units)
}

// How warm the water has to be from now on, for the seed to have sprouted by `sowing`.
pub fn catch_up_temperature(batch: Batch, now: Minute, sowing: Int) -> Degrees? {
  missing = batch.targets.warmth() - batch.warmth(now)
  forecast.temperature_to_gather(missing, sowing - sprouting_time(batch) - now)
}

test "sprouting follows the target, or the draining if that's late" {
  var batch = Batch {}
  batch.enter(:start(Reading { at: 0, celsius: 10.0 }))
  expect expected(batch, day)
    == Schedule { soaked: 10 * day, drained: 10 * day, sprouted: 11 * day + 12 * hour }
  expect expected(batch, 12 * day)?.sprouted == 13 * day + 12 * hour
  expect catch_up_temperature(batch, 4 * day, 9 * day + 12 * hour) == 15.0
  batch.enter(:drain(12 * day))
  expect expected(batch, 20 * day)?.sprouted == 13 * day + 12 * hour
}
