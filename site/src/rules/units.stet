// Times and temperatures are exact numbers, so no rounding builds up over a long soak.

pub const hour = 60
pub const day = 24 * hour

// The last minute of the year 9999, where calendars end.
pub const last_minute = 4_223_371_679

// A point in time, in minutes since the start of 1970.
pub type Minute = Int where 0 <= it <= last_minute

pub type Degrees = Decimal(1)

// Colder water is ice, and hotter water cooks the seed.
const coldest = 0
const hottest = 45

pub type Celsius = Degrees where coldest <= it <= hottest

// What a form says when it refuses a temperature.
pub const celsius_limits =
  "Enter a temperature from {coldest} to {hottest} °C, with one decimal place at most."

// Warmth is counted in tenths of a degree for a minute. This much of it is 1 °C for a day.
pub const degree_day = 10 * day

// It's rounded down, so that a soak that falls short is never shown as having reached its target.
pub fn in_degree_days(warmth: Int) -> Degrees {
  claim if warmth >= 0 {
    result.units * 24 * 60 <= warmth < (result.units + 1) * 24 * 60
  }

  claim every target in 1..=1000 {
    (result.units >= target * 10) == (warmth >= target * degree_day)
  }

  Degrees.units(warmth / day)
}
