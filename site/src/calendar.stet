// Turns the rules' minutes into the reader's own dates and times.
import ./rules/units { Minute }

pub fn minute_of(moment: Moment) -> Minute? { Minute.of(moment.seconds().floor_div(60)) }
