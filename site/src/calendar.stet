// Turns the rules' minutes into the reader's own dates and times.
import locale
import time { Date }
import ./rules/units { Minute, day, hour }
import ./rules/verdict { Day }

const midnight = time.TimeOfDay { hour: 0, minute: 0, second: 0, ms: 0 }
const noon = time.TimeOfDay { ..midnight, hour: 12 }

pub fn minute_of(moment: Moment) -> Minute? { Minute.of(moment.seconds().floor_div(60)) }

pub fn moment_of(minute: Int) -> Moment { Moment.from_seconds(minute * 60) }

pub fn date_of(minute: Int) -> Date {
  locale.local_date(moment_of(minute)) else time.date(moment_of(minute))
}

fn minute_at(date: Date, of_day: time.TimeOfDay) -> Int {
  (locale.moment_at(date, of_day) else date.at(of_day)).seconds().floor_div(60)
}

pub fn noon_on(date: Date) -> Int { minute_at(date, noon) }

// A day when the clocks change is shorter or longer than 24 hours.
pub fn day_of(date: Date) -> Day {
  begins = minute_at(date, midnight)
  ends = if date.plus_days(1) is some(next) { minute_at(next, midnight) } else { begins + day }
  Day { begins, noon: noon_on(date), ends }
}

pub fn date_text(date: Date) -> Text {
  "{locale.date(date, :short_weekday)}, {locale.date(date, :month_and_day)}"
}

pub fn time_text(minute: Int) -> Text { locale.moment_time(moment_of(minute)) }

pub fn date_and_time(minute: Int) -> Text { "{date_text(date_of(minute))}, {time_text(minute)}" }

// This is for a record that she'll read in another year.
pub fn date_year_and_time(minute: Int) -> Text {
  "{locale.date(date_of(minute), :medium)}, {time_text(minute)}"
}

// A length of time in its two largest units, as in "4 days 3 h" or "3 h 20 min".
pub fn span_text(minutes: Int) -> Text {
  if minutes < hour { return "{minutes} min" }
  if minutes < day {
    return "{minutes / hour} h{unless_zero(minutes % hour, "min")}"
  }

  "{(minutes / day).with_noun("day", "days")}{unless_zero(minutes % day / hour, "h")}"
}

fn unless_zero(count: Int, unit: Str) -> Text {
  if count == 0 { "" } else { " {count} {unit}" }
}

expect span_text(59) == "59 min"
expect span_text(61) == "1 h 1 min"
expect span_text(day + 59) == "1 day"
expect span_text(2 * day + 5 * hour) == "2 days 5 h"
