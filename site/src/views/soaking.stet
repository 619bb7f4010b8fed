// The soak: its timer, and what she does at the tub each morning and evening.
import icons { Icon }
import ../calendar
import ../rules/forecast
import ../rules/soak { Soak }
import ../state
import ./chart { WarmthChart }
import ./draining { Draining }
import ./fresh_water { FreshWater }
import ./log { ReadingsLog }
import ./plan { Plan }
import ./reading_form { ReadingForm }
import ./soak_picture { SoakPicture }
import ./trail { StepTitle }

pub view SoakStep() {
  <div class="step">
    <SoakPicture/>
    <div class="work" tabindex="-1">
      if state.batch.soak is some(soak) {
        <h2 id="step-title" class="sr-only" tabindex="-1">"Soak the seed"</h2>
        <Plan/>
        <TakeReading soak={soak}/>
        <FreshWater/>
        <Draining soak={soak}/>
      } else {
        <StartSoak/>
        <Plan/>
      }
    </div>
  </div>
  if state.batch.soak is some(soak) {
    <div class="step records">
      <ReadingsLog soak={soak}/>
      <WarmthChart soak={soak}/>
    </div>
  }
}

view StartSoak() {
  <StepTitle title="Soak the seed">
    "Seed wakes by warmth, and not by the clock. A day in 12 °C water adds 12 degree-days, "
    "and yours needs {state.batch.targets.degree_days}."
  </StepTitle>
  <section class="panel">
    <h3><Icon name={icons.thermometer}/>"Into the tub"</h3>
    <p>"Cover the bag with twice its volume of clean water, in the shade. 10 to 15 °C is best."</p>
    if state.batch.ticked.has(:stir_in) and not state.batch.ticked.has(:wash) {
      <p class="problem">"You haven't ticked off rinsing. Wash off the salt first."</p>
    }
    <ReadingForm purpose={:start}/>
  </section>
}

view TakeReading(soak: Soak) {
  live latest = soak.readings.in_force(state.now)
  live wait = forecast.next_reading_due(soak, state.now) - state.now
  live is_due = @wait <= 0 and not soak.is_drained()

  <section id="take-reading" class="panel" class.calling={@is_due and not state.is_warm_enough}>
    <header>
      <h3>
        <Icon name={icons.thermometer}/>
        if soak.is_drained() {
          "Forgot a reading?"
        } else if @is_due {
          "Time for a reading"
        } else {
          "Next reading in {calendar.span_text(@wait)}"
        }
      </h3>
      <p class="hint" role="status">
        "Last: {@latest.celsius} °C on {calendar.date_and_time(@latest.at)}"
      </p>
    </header>
    <ReadingForm purpose={:measure}/>
  </section>
}
