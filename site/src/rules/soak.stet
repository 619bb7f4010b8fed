// The soak timer. Each minute that the seed is in the water adds that minute's temperature.
import json { Json }
import ./readings { Reading, Readings }
import ./refusal { Refusal }
import ./units { Celsius, Minute, last_minute }

// A time when the seed was drained too soon, and then put back.
pub data DrySpell is Json { from: Minute, to: Minute }

fn DrySpell.overlaps(self, other: DrySpell) -> Bool { @from < other.to and other.from < @to }

pub data Soak is Json {
  readings: Readings,
  dry_spells: List<DrySpell> = [],
  drained_at: Minute? = none,
}

pub fn Soak.new(first: Reading) -> Soak { Soak { readings: Readings(first) } }

pub fn Soak.start(self) -> Minute { @readings.start() }

pub fn Soak.is_drained(self) -> Bool { @drained_at is not none }

// Draining twice keeps the first time.
pub fn Soak.drain(edit self, at: Minute) {
  claim identical(self, Soak { ..old self, drained_at: old @drained_at else at })

  if @drained_at is none { @drained_at = at }
}

pub fn Soak.put_back(edit self, at: Minute) {
  claim @drained_at is none and identical(@readings, old @readings)

  // The time out of the water still adds nothing, and the warmth from before it is kept.
  claim every minute in 0..at { @pace(minute) == (old self).pace(minute) }

  from = @drained_at else return
  if from < at { @dry_spells.push(DrySpell { from, to: at }) }
  @drained_at = none
}

// A draining at this minute is within the soak so far, and after each earlier spell.
pub spec fn is_possible_draining(soak: Soak, at: Minute, now: Minute) -> Bool {
  soak.start() <= at <= now and every spell in soak.dry_spells { spell.to <= at }
}

// `right` is within the soak so far, and clear of each time out of the water but `wrong`.
pub spec fn is_possible_spell(soak: Soak, wrong: DrySpell, right: DrySpell, now: Minute) -> Bool {
  soak.start() <= right.from < right.to <= now
    and right.to <= (soak.drained_at else now)
    and every i in 0..soak.dry_spells.size {
      other = soak.dry_spells[i]
      soak.dry_spells.find(wrong) == i or other.to <= right.from or right.to <= other.from
    }
}

pub fn Soak.correct_drain(edit self, wrong: Minute, right: Minute, now: Minute) {
  if @drained_at != wrong { fail Refusal.draining_changed }
  @check_time(right, now)
  if @dry_spells.any(spell => right < spell.to) { fail Refusal.overlap }
  @drained_at = right
}

pub fn Soak.correct_spell(edit self, wrong: DrySpell, right: DrySpell, now: Minute) {
  position = @dry_spells.find(wrong) else fail Refusal.spell_changed
  @check_time(right.from, now)
  @check_time(right.to, now)
  if right.to <= right.from { fail Refusal.put_back_too_soon }
  if @is_drained_before(right.to) { fail Refusal.overlap }
  for i, other in @dry_spells {
    if i != position and other.overlaps(right) { fail Refusal.overlap }
  }

  @dry_spells[position] = right
}

pub fn Soak.remove_spell(edit self, spell: DrySpell) {
  position = @dry_spells.find(spell) else fail Refusal.spell_changed
  _ = @dry_spells.remove(position)
}

// Undoes a spell's removal from the soak `before`. A wrong clock can leave spells that overlap, or
// are in the future, so it's only refused for an overlap that's new.
pub fn Soak.restore_spell(edit self, spell: DrySpell, before: Soak) {
  if @is_drained_before(spell.to) and @drained_at != before.drained_at { fail Refusal.overlap }
  if @dry_spells.any(other => other.overlaps(spell) and not before.dry_spells.has(other)) {
    fail Refusal.overlap
  }

  @dry_spells.push(spell)
}

fn Soak.is_drained_before(self, minute: Minute) -> Bool { @drained_at is some(at) and at < minute }

fn Soak.check_time(self, at: Minute, now: Minute) {
  if at > now { fail Refusal.in_future }
  if at < @start() { fail Refusal.before_start }
}

// The warmth that one minute adds.
pub fn Soak.pace(self, minute: Int) -> Int {
  spec is_in_water = minute >= @start()
    and minute < (@drained_at else minute + 1)
    and every spell in @dry_spells { minute < spell.from or minute >= spell.to }
  claim result == if is_in_water { @readings.in_force(minute).celsius.units } else { 0 }

  if minute < @start() { return 0 }
  if @drained_at is some(drained) and drained <= minute { return 0 }
  if @dry_spells.any(spell => spell.from <= minute < spell.to) { return 0 }
  @readings.in_force(minute).celsius.units
}

// If part of a soak is dated ahead, the clock was wrong then or is wrong now. There's no telling
// which, so her entries are left alone.
pub type Timer = running(Celsius) | stopped | dated_ahead(until: Minute)

// What she's told that the timer is doing.
pub fn Soak.timer(self, now: Minute) -> Timer {
  // It does just that, until she enters something else.
  claim every later: Minute {
    if later >= now {
      (if result is :running(celsius) { @pace(later) == celsius.units })
        and (if result is :stopped { @pace(later) == 0 })
    }
  }

  // There's no false alarm.
  claim if result is :dated_ahead(until) {
    until > now
      and (@drained_at == until
        or @readings.all.any(reading => reading.at == until)
        or @dry_spells.any(spell => spell.to == until))
  }

  last_reading = @readings.in_force(last_minute).at
  last_put_back = @dry_spells.map(spell => spell.to).max() else 0
  latest = max(last_reading, max(last_put_back, @drained_at else 0))
  if latest > now { return :dated_ahead(latest) }
  if @is_drained() { :stopped } else { :running(@readings.in_force(now).celsius) }
}

// What the timer has to come to, added up a minute at a time. No minute adds over 45.0 °C.
pub spec fn minute_by_minute(soak: Soak, from: Int, until: Int) -> Int {
  claim 0 <= result <= 450 * max(0, until - from)
  decreases max(0, until - from)

  if until <= from {
    0
  } else {
    minute_by_minute(soak, from, until - 1) + soak.pace(until - 1)
  }
}

// The warmth that the seed has gathered by `now`.
pub fn Soak.warmth(self, now: Minute) -> Int {
  claim result == minute_by_minute(self, @start(), now)

  @warmth_between(@start(), now)
}

pub fn Soak.warmth_between(self, from: Minute, until: Minute) -> Int {
  claim result == minute_by_minute(self, from, until)

  var total = 0, at = from
  while at < until {
    invariant from <= at <= max(from, until) and total == minute_by_minute(self, from, at)

    next = @steady_until(at, until)
    proof steady_stretch(self, from, at, next)
    total += @pace(at) * (next - at)
    at = next
  }

  total
}

// The next minute at which the pace may change, or `limit` if that's sooner.
pub fn Soak.steady_until(self, from: Minute, limit: Minute) -> Minute {
  require from < limit
  claim from < result <= limit
  claim every minute in from..result { @pace(minute) == @pace(from) }

  var next = limit
  for i, reading in @readings.all {
    invariant every seen in @readings.all[..i] { not (from < seen.at < next) }

    if from < reading.at < next { next = reading.at }
  }

  for i, spell in @dry_spells {
    invariant every seen in @dry_spells[..i] {
      not (from < seen.from < next or from < seen.to < next)
    }

    if from < spell.from < next { next = spell.from }
    if from < spell.to < next { next = spell.to }
  }

  if @drained_at is some(drained) and from < drained < next { next = drained }
  next
}

proof fn steady_stretch(soak: Soak, from: Int, at: Int, until: Int) {
  require from <= at <= until
  require every minute in at..until { soak.pace(minute) == soak.pace(at) }
  claim minute_by_minute(soak, from, until)
    == minute_by_minute(soak, from, at) + soak.pace(at) * (until - at)
  decreases until - at

  if at < until { steady_stretch(soak, from, at, until - 1) }
}

pub proof fn waiting_never_loses_warmth(soak: Soak, earlier: Minute, later: Minute) {
  require earlier <= later
  claim soak.warmth(earlier) <= soak.warmth(later)
  decreases later - earlier

  if earlier < later { waiting_never_loses_warmth(soak, earlier, later - 1) }
}

pub proof fn drained_seed_gathers_nothing(soak: Soak, drained: Minute, later: Minute) {
  require soak.drained_at == drained and drained <= later
  claim soak.warmth(later) == soak.warmth(drained)
  decreases later - drained

  if drained < later { drained_seed_gathers_nothing(soak, drained, later - 1) }
}

pub proof fn same_pace_same_warmth(one: Soak, other: Soak, now: Minute) {
  require one.start() == other.start()
  require every minute in 0..now { one.pace(minute) == other.pace(minute) }
  claim one.warmth(now) == other.warmth(now)
  decreases now

  if now > 0 { same_pace_same_warmth(one, other, now - 1) }
}
