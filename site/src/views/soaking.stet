// The soak: its timer, and what she does at the tub each morning and evening.
import icons { Icon }
import ../calendar
import ../rules/comfort { comfort_at }
import ../rules/forecast
import ../rules/soak { Soak }
import ../rules/units { in_degree_days }
import ../state
import ./reading_form { ReadingForm }
import ./trail { StepTitle }

pub view SoakStep() {
  <div class="step">
    <figure class="picture">
      <SoakTimer/>
    </figure>
    <div class="work" tabindex="-1">
      if state.batch.soak is some(soak) {
        <h2 id="step-title" class="sr-only" tabindex="-1">"Soak the seed"</h2>
        if not soak.is_drained() { <TakeReading soak={soak}/> }
      } else {
        <StartSoak/>
      }
    </div>
  </div>
}

view SoakTimer() {
  live gathered = in_degree_days(state.batch.warmth(state.now))
  live target = state.batch.targets.degree_days

  <figcaption>
    <p id="warmth"><strong class="figure">"{@gathered}"</strong>" of {@target} degree-days"</p>
    <progress aria-label="Warmth gathered" max={@target * 10} value={@gathered.units}></progress>
    <p id="pace" class="hint">{pace_text()}</p>
  </figcaption>
}

fn pace_text() -> Text {
  soak = state.batch.soak else return "The timer starts when the seed goes in."
  if soak.is_drained() {
    return "The timer is stopped while the seed is out of the water."
  }

  celsius = soak.readings.in_force(state.now).celsius
  "At {celsius} °C, each day adds {celsius} degree-days. {comfort_at(celsius).advice}"
}

view StartSoak() {
  <StepTitle title="Soak the seed">
    "Seed wakes by warmth, and not by the clock. A day in 12 °C water adds 12 degree-days, "
    "and yours needs {state.batch.targets.degree_days}."
  </StepTitle>
  <section class="panel">
    <h3><Icon name={icons.thermometer}/>"Into the tub"</h3>
    <p>"Cover the bag with twice its volume of clean water, in the shade. 10 to 15 °C is best."</p>
    if state.batch.ticked.has(:stir_in) and not state.batch.ticked.has(:wash) {
      <p class="problem">"You haven't ticked off rinsing. Wash off the salt first."</p>
    }
    <ReadingForm purpose={:start}/>
  </section>
}

view TakeReading(soak: Soak) {
  live latest = soak.readings.in_force(state.now)
  live wait = forecast.next_reading_due(soak, state.now) - state.now

  <section id="take-reading" class="panel" class.calling={@wait <= 0}>
    <header>
      <h3>
        <Icon name={icons.thermometer}/>
        if @wait <= 0 {
          "Time for a reading"
        } else {
          "Next reading in {calendar.span_text(@wait)}"
        }
      </h3>
      <p class="hint" role="status">
        "Last: {@latest.celsius} °C on {calendar.date_and_time(@latest.at)}"
      </p>
    </header>
    <ReadingForm purpose={:measure}/>
  </section>
}
