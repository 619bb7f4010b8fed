const first = Reading { at: 100, celsius: 10.0 }
const middle = Reading { at: 200, celsius: 12.0 }

fn three_readings() -> Readings {
  var readings = Readings(first)
  readings.add(Reading { at: 300, celsius: 14.0 })
  readings.add(middle)
  readings
}

test "a reading holds until the next, in whichever order they were typed" {
  readings = three_readings()
  expect readings.in_force(199).celsius == 10.0
  expect readings.in_force(200).celsius == 12.0
  expect readings.in_force(9999).celsius == 14.0
}

test "a new reading needs a minute of its own, after the start" {
  var readings = three_readings()
  expect readings.add(Reading { at: 200, celsius: 9.0 }) fails :time_taken
  expect readings.add(Reading { at: 99, celsius: 9.0 }) fails :before_start
}

test "a correction can move a reading past another, but the start stays first" {
  var readings = three_readings()
  expect readings.correct(middle, Reading { at: 300, celsius: 9.0 }) fails :time_taken
  expect readings.correct(middle, Reading { at: 99, celsius: 9.0 }) fails :before_start
  expect readings.correct(first, Reading { at: 201, celsius: 9.0 }) fails :start_too_late
  expect readings.correct(
    Reading { at: 150, celsius: 12.0 },
    Reading { at: 150, celsius: 9.0 },
  ) fails :no_such_reading
  readings.correct(middle, Reading { at: 400, celsius: 9.0 })
  readings.correct(first, Reading { at: 250, celsius: 10.0 })
  expect readings.start() == 250 and readings.in_force(400).celsius == 9.0
}

test "any reading but the first can be removed, once" {
  var readings = three_readings()
  readings.remove(middle)
  expect readings.in_force(250).celsius == 10.0
  expect readings.remove(middle) fails :no_such_reading
  expect readings.remove(first) fails :start_is_needed
}
