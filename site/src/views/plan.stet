// The expected finish, beside the day that she plans to sow.
import browser
import icons { Icon }
import time { Date }
import widgets/toasts
import ../calendar
import ../rules/forecast
import ../rules/schedule
import ../rules/soak { Soak }
import ../rules/verdict { Remedy, Verdict, judge }
import ../state

live expected = schedule.expected(state.batch, state.now)

pub view Plan() {
  <section id="plan" class="panel">
    <header>
      <h3><Icon name={icons.calendar_days}/>{headline()}</h3>
      if state.batch.soak is some(soak) and not state.is_warm_enough {
        <p class="hint">{basis(soak)}</p>
      }
    </header>
    <div class="leaves">
      <Leaf title="Soaked" minute={@expected?.soaked} class="soaked"/>
      <Leaf title="Sprouted" minute={@expected?.sprouted} class="sprouted"/>
      <SowingLeaf/>
    </div>
    <Advice/>
  </section>
}

fn headline() -> Text {
  if state.batch.soak is none { return "Plan your sowing" }
  finish = @expected?.soaked else return "No finish in sight"
  if finish <= state.now { return "Warmth target reached!" }
  "About {calendar.span_text(finish - state.now)} of soaking to go"
}

fn basis(soak: Soak) -> Text {
  if soak.is_drained() { return "The seed is out of the water" }
  "Lately the water averages {forecast.usual_temperature(soak, state.now)} °C"
}

// A page from a tear-off calendar.
view Leaf(title: Str, minute: Int?, ...p) {
  <p class="leaf" ...>
    <span class="binding">{title}</span>
    if minute is some(at) {
      <strong>{calendar.date_text(calendar.date_of(at))}</strong>
      <span>{calendar.time_text(at)}</span>
    } else {
      <strong>"–"</strong>
      <span class="hint">"not known yet"</span>
    }
  </p>
}

// The browser reports a change at each key, and typing "31" passes through the 3rd. So what's typed
// waits until she leaves the field or presses Enter, and only a pick from the calendar doesn't.
view SowingLeaf() {
  live chosen = state.batch.sowing_day
  var shown = @chosen
  var is_typing = false

  task follow_chosen {
    restart on @chosen

    @shown = @chosen
  }

  fn settle() {
    field = document.get_element_by_id("sowing-day")?.as<HTMLInputElement>()
      else panic("the field is drawn")
    is_empty = field.value == "" and not field.validity.bad_input
    if @shown is none and not is_empty {
      toasts.show(
        "That isn't a real date in full, so your sowing day wasn't changed.",
        kind: :warning,
      )
      field.value = ""
    } else if @shown != @chosen {
      state.enter_or_warn(:plan_sowing(@shown))
    }

    @shown = @chosen
  }

  action leave() {
    restart if running

    @is_typing = false

    // New advice can have more lines, which would move a button out from under her click.
    if document.query_selector(":active") is not none {
      await Window.wait_for(["pointerup", "mouseup", "pointercancel"])
    }

    settle()
  }

  // A field with no form would get a second notice, from the page's runtime.
  <form class="leaf sowing" novalidate on.submit={settle()}>
    <label class="binding" for="sowing-day">"Sowing day"</label>
    <strong>{@chosen.map(date => calendar.date_text(date)) else "Pick a day"}</strong>
    <input
      id="sowing-day"
      type="date"
      max="9999-12-31"
      value={edit @shown}
      on.keydown={
        // These keys open the calendar, which then hears them being let go.
        @is_typing = not (event.alt or event.key is " " | "Enter" | "F4")
        if event.key == "Enter" { settle() }
      }
      on.keyup={@is_typing = false}
      on.change={if not @is_typing { settle() }}
      on.blur={leave()}
    />
  </form>
}

view Advice() {
  live advice = advise()

  <p class="verdict {@advice.0.name}" role="status">{@advice.1}</p>
}

type Outlook = unknown | on_time | late

fn advise() -> (Outlook, Text) {
  sowing_day = state.batch.sowing_day
    else return (:unknown, "Pick your sowing day to see whether the seed will be ready.")
  verdict = judge(state.batch, state.now, calendar.day_of(sowing_day))
  (outlook(verdict), words(verdict, sowing_day))
}

table outlook(verdict: Verdict) -> Outlook {
  :start_by(_) or :early(_) or :on_the_day => :on_time
  :needs_count(false)                      => :unknown
  else                                     => :late
}

fn words(verdict: Verdict, sowing_day: Date) -> Text {
  water = "In {schedule.typical_water} °C water"
  match verdict {
    :start_by(minute) => "{water}, start soaking by {calendar.date_and_time(minute)}."
    :too_late_to_start => "{water}, the seed wouldn't be ready by noon that day."
    :needs_warmth => "The seed won't be ready until it gets more warmth."
    :needs_count(is_day_past) => call_to_count(is_day_past, state.batch.is_count_short())
    :early(at) => "Ready {days_apart(at, sowing_day)} before your sowing day."
    :on_the_day => "Ready right on your sowing day."
    :late(at, remedy) => "Ready {how_late(at, sowing_day)} your sowing day. {remedy_text(remedy)}"
  }
}

table call_to_count(is_day_past: Bool, is_count_short: Bool) -> Str {
  false | false => "Count a sample to see whether the seed is ready."
  false | true  => "Your last count fell short. Count again to see whether the seed is ready."
  true  | false => "Your sowing day has passed. Count a sample before you sow."
  true  | true  => "Your sowing day has passed, and your last count fell short. Count again before you sow."
}

fn how_late(minute: Int, date: Date) -> Text {
  if calendar.date_of(minute) == date {
    "after noon on"
  } else {
    "{days_apart(minute, date)} after"
  }
}

fn days_apart(minute: Int, date: Date) -> Text {
  time.days_between(calendar.date_of(minute), date).abs().with_noun("day", "days")
}

table remedy_text(remedy: Remedy) -> Text {
  :warm_to(celsius) => "Water at {celsius} °C would catch up."
  :keep_at(celsius) => "Your water is warm enough now. Keep it at {celsius} °C or more to catch up."
  :sow_later        => "Plan to sow later."
}
