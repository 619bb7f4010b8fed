import ./readings { Reading }
import ./sample { Sample }
import ./targets { Targets }
import ./units { Celsius, day, hour }

fn soaking(celsius: Celsius, targets: Targets = Targets {}) -> Batch {
  var batch = Batch { targets }
  batch.enter(:start(Reading { at: 0, celsius }))
  batch
}

fn line(batch: Batch, now: Minute) -> List<(Kind, Int)> {
  to_show(batch, now).map(job => (job.kind, job.at))
}

test "it shows the next job until one is due, and then all that are, longest due first" {
  batch = soaking(10.0)
  expect line(batch, 0) == [(:reading, 12 * hour)]
  expect line(batch, day - 1) == [(:reading, 12 * hour)]
  expect line(batch, day) == [(:reading, 12 * hour), (:fresh_water, day)]
  expect line(batch, 10 * day - 1).size == 2
  expect line(batch, 11 * day) == [(:reading, 12 * hour), (:fresh_water, day), (:drain, 10 * day)]
}

test "jobs that tie go draining, fresh water, reading" {
  batch = soaking(20.0, targets: Targets { degree_days: 10, water_hours: 12 })
  at = 12 * hour
  expect line(batch, at - 1) == [(:drain, at)]
  expect line(batch, at) == [(:drain, at), (:fresh_water, at), (:reading, at)]
}

test "seed in freezing water is never to be drained, but still needs tending" {
  expect line(soaking(0.0), 900 * day) == [(:reading, 12 * hour), (:fresh_water, day)]
}

test "a batch that's unstarted, or drained a minute short, has no job" {
  expect line(Batch {}, day) == []
  var batch = soaking(10.0)
  batch.enter(:drain(10 * day - 1))
  expect line(batch, 20 * day) == []
}

test "counts follow one another until one says to sow, and closing sprouting ends that" {
  var batch = soaking(10.0)
  batch.enter(:drain(10 * day))
  expect line(batch, 10 * day) == [(:count, 11 * day + 12 * hour)]
  batch.enter(:count(Sample { at: 12 * day, grains: 100, sprouted: 79 }))
  expect line(batch, 12 * day) == [(:count, 12 * day + 12 * hour)]
  batch.enter(:count(Sample { at: 13 * day, grains: 100, sprouted: 80 }))
  expect line(batch, 14 * day) == [(:sow, 13 * day)]
  batch.enter(:set_targets(Targets { degree_days: 101 }))
  expect line(batch, 14 * day) == []
}
