// The expected finish, beside the day that she plans to sow.
import icons { Icon }
import time { Date }
import ../calendar
import ../rules/forecast
import ../rules/schedule
import ../rules/soak { Soak }
import ../rules/verdict { Remedy, Verdict, judge }
import ../state
import ./sowing_day { SowingDayField }

live expected = schedule.expected(state.batch, state.now)

pub view Plan() {
  <section id="plan" class="panel">
    <header>
      <h3><Icon name={icons.calendar_days}/>{headline()}</h3>
      if state.batch.soak is some(soak) and not state.is_warm_enough {
        <p class="hint">{basis(soak)}</p>
      }
    </header>
    <div class="leaves">
      <Leaf title="Soaked" minute={@expected?.soaked} class="soaked"/>
      <Leaf title="Sprouted" minute={@expected?.sprouted} class="sprouted"/>
      <SowingDayField class="leaf sowing">
        <strong>
          {state.batch.sowing_day.map(date => calendar.date_text(date)) else "Pick a day"}
        </strong>
      </SowingDayField>
    </div>
    <Advice/>
  </section>
}

fn headline() -> Text {
  if state.batch.soak is none { return "Plan your sowing" }
  finish = @expected?.soaked else return "No finish in sight"
  if finish <= state.now { return "Warmth target reached!" }
  "About {calendar.span_text(finish - state.now)} of soaking to go"
}

fn basis(soak: Soak) -> Text {
  if soak.is_drained() { return "The seed is out of the water" }
  "Lately the water averages {forecast.usual_temperature(soak, state.now)} °C"
}

// A page from a tear-off calendar.
view Leaf(title: Str, minute: Int?, ...p) {
  <p class="leaf" ...>
    <span class="binding">{title}</span>
    if minute is some(at) {
      <strong>{calendar.date_text(calendar.date_of(at))}</strong>
      <span>{calendar.time_text(at)}</span>
    } else {
      <strong>"–"</strong>
      <span class="hint">"not known yet"</span>
    }
  </p>
}

view Advice() {
  live advice = advise()

  <p class="verdict {@advice.0.name}" role="status">{@advice.1}</p>
}

type Outlook = unknown | on_time | late

fn advise() -> (Outlook, Text) {
  sowing_day = state.batch.sowing_day
    else return (:unknown, "Pick your sowing day to see whether the seed will be ready.")
  verdict = judge(state.batch, state.now, calendar.day_of(sowing_day))
  (outlook(verdict), words(verdict, sowing_day))
}

table outlook(verdict: Verdict) -> Outlook {
  :start_by(_) or :early(_) or :on_the_day => :on_time
  :needs_count(false)                      => :unknown
  else                                     => :late
}

fn words(verdict: Verdict, sowing_day: Date) -> Text {
  water = "In {schedule.typical_water} °C water"
  match verdict {
    :start_by(minute) => "{water}, start soaking by {calendar.date_and_time(minute)}."
    :too_late_to_start => "{water}, the seed wouldn't be ready by noon that day."
    :needs_warmth => "The seed won't be ready until it gets more warmth."
    :needs_count(is_day_past) => call_to_count(is_day_past, state.batch.is_count_short())
    :early(at) => "Ready {days_apart(at, sowing_day)} before your sowing day."
    :on_the_day => "Ready right on your sowing day."
    :late(at, remedy) => "Ready {how_late(at, sowing_day)} your sowing day. {remedy_text(remedy)}"
  }
}

table call_to_count(is_day_past: Bool, is_count_short: Bool) -> Str {
  false | false => "Count a sample to see whether the seed is ready."
  false | true  => "Your last count fell short. Count again to see whether the seed is ready."
  true  | false => "Your sowing day has passed. Count a sample before you sow."
  true  | true  => "Your sowing day has passed, and your last count fell short. Count again before you sow."
}

fn how_late(minute: Int, date: Date) -> Text {
  if calendar.date_of(minute) == date {
    "after noon on"
  } else {
    "{days_apart(minute, date)} after"
  }
}

fn days_apart(minute: Int, date: Date) -> Text {
  time.days_between(calendar.date_of(minute), date).abs().with_noun("day", "days")
}

table remedy_text(remedy: Remedy) -> Text {
  :warm_to(celsius) => "Water at {celsius} °C would catch up."
  :keep_at(celsius) => "Your water is warm enough now. Keep it at {celsius} °C or more to catch up."
  :sow_later        => "Plan to sow later."
}
