import ./units { day, degree_day }

fn soaking_at_ten_degrees() -> Batch {
  var batch = Batch {}
  batch.enter(:start(Reading { at: 0, celsius: 10.0 }))
  batch
}

test "sprouting needs both the warmth and the draining, to the minute" {
  var batch = soaking_at_ten_degrees()
  expect not batch.is_sprouting_open(11 * day)
  batch.enter(:drain(10 * day - 1))
  expect not batch.is_sprouting_open(11 * day)
  batch.enter(:undo_drain)
  batch.enter(:drain(10 * day))
  expect batch.is_sprouting_open(10 * day)
}

test "a correction or a new target can close sprouting, and open it again" {
  var batch = soaking_at_ten_degrees()
  batch.enter(:drain(10 * day))
  batch.enter(:correct(Reading { at: 0, celsius: 10.0 }, Reading { at: 0, celsius: 9.0 }))
  expect not batch.is_sprouting_open(11 * day)
  batch.enter(:set_targets(Targets { degree_days: 90 }))
  expect batch.is_sprouting_open(11 * day)
}

test "fresh water restarts its own timer, and not the soak's" {
  var batch = soaking_at_ten_degrees()
  expect batch.fresh_water_due(3 * day) == day
  batch.enter(:change_water(2 * day))
  expect batch.fresh_water_due(3 * day) == 3 * day
  expect batch.warmth(3 * day) == 30 * degree_day
  batch.enter(:undo_water_change(2 * day))
  expect batch.fresh_water_due(3 * day) == day
}

test "drained seed needs no water, and goes back into fresh" {
  var batch = soaking_at_ten_degrees()
  batch.enter(:drain(day))
  expect batch.fresh_water_due(3 * day) is none
  batch.enter(:put_back(3 * day))
  expect batch.fresh_water_due(3 * day) == 4 * day
}

test "starting twice keeps the first soak" {
  var batch = soaking_at_ten_degrees()
  batch.enter(:start(Reading { at: day, celsius: 20.0 }))
  expect batch == soaking_at_ten_degrees()
}
