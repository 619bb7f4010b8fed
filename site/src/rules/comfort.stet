// How the seed takes to water of each temperature.
import ./units { Degrees }

pub table Comfort | advice: Str {
  cold            | "That's chilly, so the timer crawls. Try a more sheltered spot."
  ideal           | "That's just right for a slow, even soak."
  warm            | "That's quick, but warm water sours, so change it often."
  hot             | "That's hot enough to harm the seed. Cool it down now."
}

pub fn comfort_at(celsius: Degrees) -> Comfort {
  claim (result == :hot) == (celsius > 35.0)

  if celsius < 10.0 { return :cold }
  if celsius <= 15.0 { return :ideal }
  if celsius <= 35.0 { :warm } else { :hot }
}

expect comfort_at(9.9) == :cold
expect comfort_at(10.0) == :ideal and comfort_at(15.0) == :ideal
expect comfort_at(15.1) == :warm and comfort_at(35.0) == :warm
expect comfort_at(35.1) == :hot
