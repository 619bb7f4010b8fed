import ./readings { Reading }
import ./units { day, degree_day }

const hundred = 100 * degree_day

test "steady water finishes when the degree-days add up, however long she's away" {
  soak = Soak(Reading { at: 0, celsius: 12.5 })
  expect expected_finish(soak, hundred, each(0, 3 * day, 20 * day)) == 8 * day
}

test "the forecast goes by the latest reading for half a day, and then by the last two" {
  var soak = Soak(Reading { at: 0, celsius: 8.0 })
  soak.readings.add(Reading { at: 12 * hour, celsius: 12.0 })
  expect expected_finish(soak, hundred, 12 * hour) == 10 * day

  // Another day like it doesn't move the finish.
  soak.readings.add(Reading { at: day, celsius: 8.0 })
  soak.readings.add(Reading { at: day + 12 * hour, celsius: 12.0 })
  expect expected_finish(soak, hundred, day + 12 * hour) == 10 * day
}

test "there's no finish in freezing water, or out of the water" {
  expect expected_finish(Soak(Reading { at: 0, celsius: 0.0 }), hundred, day) is none
  var soak = Soak(Reading { at: 0, celsius: 10.0 })
  soak.drain(day)
  expect expected_finish(soak, hundred, day) is none
}

expect temperature_to_gather(hundred, 6 * day) == 16.7
