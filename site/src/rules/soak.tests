import ./units { Celsius, day, degree_day, hour }

test "ten days at 10 degrees are as good as five at 20" {
  expect Soak(Reading { at: 0, celsius: 10.0 }).warmth(10 * day) == 100 * degree_day
  expect Soak(Reading { at: 0, celsius: 20.0 }).warmth(5 * day) == 100 * degree_day
}

test "each reading counts from when it was taken" {
  var soak = Soak(Reading { at: day, celsius: 10.0 })
  soak.readings.add(Reading { at: day + 12 * hour, celsius: 16.0 })
  expect soak.warmth(0) == 0
  expect soak.warmth(day + 12 * hour) == 5 * degree_day
  expect soak.warmth(2 * day) == 13 * degree_day
}

test "time out of the water adds nothing, and draining twice keeps the first time" {
  var soak = Soak(Reading { at: 0, celsius: 10.0 })
  soak.drain(2 * day)
  soak.drain(3 * day)
  expect soak.warmth(4 * day) == 20 * degree_day
  soak.put_back(4 * day)
  expect soak.warmth(5 * day) == 30 * degree_day
}

type Happening = measure(Celsius) | drain | put_back

test "the timer agrees with a running total" (story: List<(u8, Happening)>) {
  var soak = Soak(Reading { at: 0, celsius: 12.0 })
  var now = 0, total = 0, tenths = 120, is_wet = true
  for (gap, happening) in story {
    minutes = Int(gap) + 1
    now += minutes
    if is_wet { total += tenths * minutes }
    match happening {
      :measure(celsius) => {
        soak.readings.add(Reading { at: now, celsius })
        tenths = celsius.units
      }
      :drain => {
        soak.drain(now)
        is_wet = false
      }
      :put_back => {
        soak.put_back(now)
        is_wet = true
      }
    }

    expect soak.warmth(now) == total
  }
}
