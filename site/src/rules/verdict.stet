// The advice about the sowing day.
import ./batch { Batch }
import ./comfort { comfort_at }
import ./schedule
import ./units { Degrees, Minute }

// A day in her own time zone, in minutes. It `ends` at the first minute of the next.
pub data Day { begins: Int, noon: Int, ends: Int }

// What she can do about seed that's late.
pub type Remedy = warm_to(Degrees) | keep_at(Degrees) | sow_later

pub type Verdict =
  | start_by(minute: Int)
  | too_late_to_start
  | needs_warmth
  | needs_count(is_day_past: Bool)
  | early(sprouted: Int)
  | on_the_day
  | late(sprouted: Int, remedy: Remedy)

pub fn judge(batch: Batch, now: Minute, sowing: Day) -> Verdict {
  spec last_start = schedule.latest_start(batch, sowing.noon)
  spec expected = schedule.expected(batch, now)
  claim match result {
    :start_by(minute) => batch.soak is none and now <= minute and minute == last_start
    :too_late_to_start => batch.soak is none and last_start < now
    :needs_warmth => batch.soak is not none and expected is none and not batch.is_warm_enough(now)
    :needs_count(is_day_past) =>
      expected is some(plan) and plan.sprouted is none and is_day_past == (sowing.ends <= now)
    :early(at) => expected?.sprouted == at and at < sowing.begins
    :on_the_day => expected?.sprouted is some(at)
      and sowing.begins <= at < sowing.ends
      and (at <= sowing.noon or batch.is_count_good())
    :late(at, _) => expected?.sprouted == at
      and (sowing.ends <= at or (sowing.noon < at and not batch.is_count_good()))
  }

  // Until a count says to sow, she's never told that the seed was ready on a day that has gone by.
  claim if not batch.is_done(:count, now) {
    (result is not :early(_) or now < sowing.begins)
      and (result is not :on_the_day or now < sowing.ends)
  }

  // Noon is the one deadline. Seed that she's still waiting for is in time exactly when it's
  // expected by then.
  claim if sowing.begins <= sowing.noon < sowing.ends
      and expected?.sprouted is some(at)
      and not batch.is_count_good() {
    (result is :early(_) | :on_the_day) == (at <= sowing.noon)
  }

  // Water that she's told to use is never hot enough to harm the seed, and does make up the missing
  // warmth in time to sprout by noon.
  spec minutes_left = sowing.noon - batch.targets.sprout_hours * 60 - now
  claim if result is :late(_, :warm_to(water) | :keep_at(water)) {
    0.0 < water <= 35.0 and batch.warmth(now) + water.units * minutes_left >= batch.targets.warmth()
  }

  // She's never told to warm water that's warm enough, or that it's warm enough when it isn't.
  claim if result is :late(_, remedy) and batch.soak is some(soak) {
    match remedy {
      :warm_to(water) => soak.readings.in_force(now).celsius < water
      :keep_at(water) => soak.readings.in_force(now).celsius >= water
      :sow_later => true
    }
  }

  // She's only told to sow later if no such water would do.
  claim if result is :late(_, :sow_later) and not batch.is_warm_enough(now) {
    batch.warmth(now) + 350 * minutes_left < batch.targets.warmth()
  }

  soak = batch.soak else {
    start = schedule.latest_start(batch, sowing.noon)
    return if start < now { :too_late_to_start } else { :start_by(start) }
  }

  plan = schedule.expected(batch, now) else return :needs_warmth
  sprouted = plan.sprouted else return :needs_count(sowing.ends <= now)
  if sprouted < sowing.begins { return :early(sprouted) }
  if sprouted < sowing.ends and (sprouted <= sowing.noon or batch.is_count_good()) {
    return :on_the_day
  }

  match schedule.catch_up_temperature(batch, now, sowing.noon) {
    some(celsius) if comfort_at(celsius) != :hot => {
      is_enough = soak.readings.in_force(now).celsius >= celsius
      :late(sprouted, if is_enough { :keep_at(celsius) } else { :warm_to(celsius) })
    }
    else => :late(sprouted, :sow_later)
  }
}
