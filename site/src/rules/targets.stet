// The figures that she can adjust. They start at what's usual for a cool spring.
import json { Json }
import ./units { degree_day }

pub type DegreeDays = Int where 10 <= it <= 300, "Enter a whole number from 10 to 300."
pub type Hours = Int where 1 <= it <= 168, "Enter whole hours, from 1 to 168."
pub type Percent = Int where 1 <= it <= 100, "Enter a whole number from 1 to 100."

pub data Targets is Json {
  degree_days: DegreeDays = 100,
  water_hours: Hours = 24,
  sprout_hours: Hours = 36,
  sprouted_percent: Percent = 80,
}

pub fn Targets.warmth(self) -> Int { @degree_days * degree_day }
