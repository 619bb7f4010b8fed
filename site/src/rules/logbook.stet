// The readings in order of time, with the warmth that each one has added.
import ./readings { Reading }
import ./soak { Soak }
import ./units { Minute, day, degree_day }

// `added` is the warmth from this reading until the next, or until now if that's sooner.
pub data Line { reading: Reading, added: Int }

pub fn lines(soak: Soak, now: Minute) -> List<Line> {
  in_order = soak.readings.all.sorted_by(reading => reading.at)
  List.filled_by(in_order.size, i => {
    until = min(in_order.get(i + 1)?.at else now, now)
    Line { reading: in_order[i], added: soak.warmth_between(in_order[i].at, until) }
  })
}

test "the lines add up to the timer" (soak: Soak, now: Minute) {
  expect lines(soak, now).sum(line => line.added) == soak.warmth(now)
}

test "a reading that was typed late takes its place in time" {
  var soak = Soak(Reading { at: 0, celsius: 10.0 })
  soak.readings.add(Reading { at: 3 * day, celsius: 14.0 })
  soak.readings.add(Reading { at: day, celsius: 12.0 })
  expect lines(soak, 4 * day).map(line => line.added / degree_day) == [10, 24, 14]
}

pub data Point { at: Minute, warmth: Int }

// The corners of the graph of warmth against time, from the start until now.
pub fn curve(soak: Soak, now: Minute) -> List<Point> {
  claim result.size > 0 and result[result.size - 1].warmth == soak.warmth(now)
  claim every point in result { point.warmth == soak.warmth(point.at) }

  var points: List<Point> = [Point { at: soak.start(), warmth: 0 }]
  var at = soak.start()
  while at < now {
    at = soak.steady_until(at, now)
    points.push(Point { at, warmth: soak.warmth(at) })
  }

  points
}

test "the curve is flat while the seed is out of the water" {
  var soak = Soak(Reading { at: 0, celsius: 10.0 })
  soak.drain(day)
  soak.put_back(3 * day)
  corners = curve(soak, 4 * day).map(point => (point.at / day, point.warmth / degree_day))
  expect corners == [(0, 0), (1, 10), (3, 10), (4, 20)]
}
