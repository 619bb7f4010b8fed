// What a batch needs from her, and when.
import ./batch { Batch }
import ./batch_id { Id }
import ./forecast
import ./schedule
import ./shed { Lot }
import ./steps { Step }
import ./units { Minute }

// They're in the order for ties. `step` is where the job's control is.
pub table Kind | label: Str    | step: Step {
  drain        | "Drain"       | :soak
  fresh_water  | "Fresh water" | :soak
  reading      | "Reading"     | :soak
  count        | "Count"       | :count
  sow          | "Sow"         | :count
}

pub data Job { key kind: Kind, at: Int }

pub fn Job.is_due(self, now: Minute) -> Bool { @at <= now }

// When this job falls due, or none if the batch has no such job as things stand.
fn time_for(kind: Kind, batch: Batch, now: Minute) -> Int? {
  soak = try batch.soak
  match kind {
    :drain | :fresh_water | :reading if soak.is_drained() => none
    :count | :sow if not batch.is_sprouting_open(now) => none
    :drain => try forecast.expected_finish(soak, batch.targets.warmth(), now)
    :fresh_water => batch.fresh_water_due(now)
    :reading => forecast.next_reading_due(soak, now)
    :count if not batch.is_count_good() => schedule.expected(batch, now)?.count_at
    :sow if batch.is_count_good() => (try batch.latest_sample()).at
    :count | :sow => none
  }
}

fn job_of(kind: Kind, batch: Batch, now: Minute) -> Job? {
  Job { kind, at: try time_for(kind, batch, now) }
}

// Whether a job is due, going by the timers and the advice on the batch's own steps.
spec fn is_wanted(kind: Kind, batch: Batch, now: Minute) -> Bool {
  batch.soak is some(soak) and match kind {
    :drain => not soak.is_drained() and batch.is_warm_enough(now)
    :fresh_water => batch.needs_fresh_water(now)
    :reading => not soak.is_drained() and forecast.next_reading_due(soak, now) <= now
    :count => batch.is_sprouting_open(now) and schedule.expected(batch, now)?.sprouted is none
    :sow => batch.is_sprouting_open(now)
      and batch.is_count_good()
      and batch.latest_sample() is some(sample)
      and sample.at <= now
  }
}

spec fn comes_before(one: Job, other: Job) -> Bool {
  one.at < other.at or (one.at == other.at and Int(one.kind) < Int(other.kind))
}

// The batch's line in the round: every job that's due, or else the next one.
pub fn to_show(batch: Batch, now: Minute) -> List<Job> {
  // A job is shown as due exactly when it's due.
  claim every kind: Kind {
    result.any(job => job.kind == kind and job.is_due(now)) == is_wanted(kind, batch, now)
  }

  // Only a batch that's unstarted, or drained short of its target, has no job.
  claim result.is_empty()
    == (batch.soak is none or (batch.is_drained() and not batch.is_warm_enough(now)))

  // Each has its own time, the earliest comes first, and one that isn't due stands alone.
  claim every job in result {
    time_for(job.kind, batch, now) == job.at and (job.is_due(now) or result.size == 1)
  }

  claim every kind: Kind {
    if job_of(kind, batch, now) is some(job) {
      result.first() is some(first) and not comes_before(job, first)
    }
  }

  jobs =
    Kind.all.filter_map(kind => job_of(kind, batch, now)).sorted_by(job => (job.at, Int(job.kind)))
  next = jobs.first() else return []
  if next.is_due(now) { jobs.filter(job => job.is_due(now)) } else { [next] }
}

// The batch to open on: the one with the earliest job, and the first of those that tie.
pub fn most_pressing(lots: [Lot], now: Minute) -> Id? {
  lots.min_by(lot => to_show(lot.batch, now).first()?.at else Int.max_value())?.id
}
