// A soak in full swing, to try the page on.
import time { Date }
import ./batch { Batch }
import ./readings { Reading }
import ./steps { Step }
import ./units { Celsius, Minute, day, hour }

// These are mornings and evenings in turn, with a cold snap on the third day.
const temperatures: List<Celsius> = [
  11.0, 14.0, 10.5, 12.0, 6.0, 7.5, 8.5, 13.0, 12.0, 15.0, 12.5, 14.5,
]

// It began five days ago, at seven in the morning. `noon` is today's.
pub fn example_batch(today: Date, noon: Int, now: Minute) -> Batch {
  var example = Batch {
    sowing_day: today.plus_days(6),
    ticked: Step.float.chores() + Step.rinse.chores(),
  }

  for i, celsius in temperatures {
    reading = Reading { at: noon - 5 * day - 5 * hour + i * 12 * hour, celsius }
    if reading.at > now { break }
    example.enter(if i == 0 { :start(reading) } else { :measure(reading) })
    if i > 0 and i % 2 == 0 { example.enter(:change_water(reading.at)) }
  }

  example
}
