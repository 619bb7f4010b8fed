// The expected finish, beside the day that she plans to sow.
import icons { Icon }
import time { Date }
import ../calendar
import ../rules/comfort { comfort_at }
import ../rules/forecast
import ../rules/schedule
import ../rules/soak { Soak }
import ../state

live expected = schedule.expected(state.batch, state.now)

pub view Plan() {
  <section id="plan" class="panel">
    <header>
      <h3><Icon name={icons.calendar_days}/>{headline()}</h3>
      if state.batch.soak is some(soak) and not state.is_warm_enough {
        <p class="hint">{basis(soak)}</p>
      }
    </header>
    <div class="leaves">
      <Leaf title="Soaked" minute={@expected?.soaked} class="soaked"/>
      <Leaf title="Sprouted" minute={@expected?.sprouted} class="sprouted"/>
      <SowingLeaf/>
    </div>
    <Verdict/>
  </section>
}

fn headline() -> Text {
  if state.batch.soak is none { return "Plan your sowing" }
  finish = @expected?.soaked else return "No finish in sight"
  if finish <= state.now { return "Warmth target reached!" }
  "About {calendar.span_text(finish - state.now)} of soaking to go"
}

fn basis(soak: Soak) -> Text {
  if soak.is_drained() { return "The seed is out of the water" }
  "Lately the water averages {forecast.usual_temperature(soak, state.now)} °C"
}

// A page from a tear-off calendar.
view Leaf(title: Str, minute: Int?, ...p) {
  <p class="leaf" ...>
    <span class="binding">{title}</span>
    if minute is some(at) {
      <strong>{calendar.date_text(calendar.date_of(at))}</strong>
      <span>{calendar.time_text(at)}</span>
    } else {
      <strong>"–"</strong>
      <span class="hint">"not known yet"</span>
    }
  </p>
}

view SowingLeaf() {
  <p class="leaf sowing">
    <label class="binding" for="sowing-day">"Sowing day"</label>
    <strong>
      {state.batch.sowing_day.map(date => calendar.date_text(date)) else "Pick a day"}
    </strong>
    <input
      id="sowing-day"
      type="date"
      max="9999-12-31"
      value={state.batch.sowing_day}
      on.change={state.enter(:plan_sowing(value))}
    />
  </p>
}

view Verdict() {
  live verdict = judge()

  <p class="verdict {@verdict.0.name}" role="status">{@verdict.1}</p>
}

type Outlook = unknown | on_time | late

fn judge() -> (Outlook, Text) {
  sowing_day = state.batch.sowing_day
    else return (:unknown, "Pick your sowing day to see whether the seed will be ready.")
  if state.batch.soak is none { return judge_start(sowing_day) }
  plan = @expected else return (:late, "The seed won't be ready until it gets more warmth.")
  sprouted = plan.sprouted else {
    if sowing_day < calendar.date_of(state.now) {
      return (
        :late,
        "Your sowing day has passed, and your last count fell short. Count again before you sow.",
      )
    }

    return (:unknown, "Your last count fell short. Count again to see whether the seed is ready.")
  }

  spare = time.days_between(calendar.date_of(sprouted), sowing_day)
  days = spare.abs().with_noun("day", "days")
  if spare < 0 {
    return (:late, "Ready {days} after your sowing day. {remedy(sowing_day)}")
  }

  if spare == 0 { return (:on_time, "Ready right on your sowing day.") }
  (:on_time, "Ready {days} before your sowing day.")
}

fn judge_start(sowing_day: Date) -> (Outlook, Text) {
  start = schedule.latest_start(state.batch, calendar.noon_on(sowing_day))
  water = "In {schedule.typical_water} °C water"
  if start < state.now {
    return (:late, "{water}, the seed wouldn't be ready by noon that day.")
  }

  (:on_time, "{water}, start soaking by {calendar.date_and_time(start)}.")
}

fn remedy(sowing_day: Date) -> Text {
  match schedule.catch_up_temperature(state.batch, state.now, calendar.noon_on(sowing_day)) {
    some(celsius) if comfort_at(celsius) != :hot => "Water at {celsius} °C would catch up."
    else => "Plan to sow later."
  }
}
