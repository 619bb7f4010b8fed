// The swelling grain, with the soak timer under it.
import ../art/grains { Mood }
import ../art/tub { Tub }
import ../calendar
import ../rules/comfort { comfort_at }
import ../rules/units { Celsius, in_degree_days }
import ../state
import ./fresh_water

live warmth = state.batch.warmth(state.now)
live swollen = state.batch.swelling(state.now)
live timer = state.batch.soak?.timer(state.now)

pub view SoakPicture() {
  live gathered = in_degree_days(@warmth)
  live target = state.batch.targets.degree_days
  live has_problem = mood() == :flustered or @timer is some(:dated_ahead(_))

  <figure class="picture">
    <Tub
      swollen={@swollen}
      mood={mood()}
      celsius={water_temperature()}
      staleness={fresh_water.staleness}
    />
    <div role="status">
      if plea() is some(words) { <p class="speech">{words}</p> }
    </div>
    <figcaption>
      <p id="warmth"><strong class="figure">"{@gathered}"</strong>" of {@target} degree-days"</p>
      <progress aria-label="Warmth gathered" max={@target * 10} value={@gathered.units}></progress>
      <p id="pace" class="hint" class.problem={@has_problem}>{pace_text()}</p>
    </figcaption>
  </figure>
}

fn water_temperature() -> Celsius? {
  soak = try state.batch.soak
  if soak.is_drained() { none } else { soak.readings.in_force(state.now).celsius }
}

fn mood() -> Mood {
  match water_temperature().map(celsius => comfort_at(celsius)) {
    some(:hot) => :flustered
    _ if @swollen == 100 => :overjoyed
    some(:cold) => :chilly
    some(_) => :happy
    none => :asleep
  }
}

// What the grain calls out for, if anything.
fn plea() -> Text? {
  if water_temperature() is none { return none }
  if @swollen == 100 { return "I'm full. Drain me!" }
  if mood() == :flustered { return "Phew, too hot!" }
  if fresh_water.is_due { "Fresh water, please!" } else { none }
}

fn pace_text() -> Text {
  match @timer {
    none => "The timer starts when the seed goes in."
    some(:stopped) => "The timer is stopped while the seed is out of the water."
    some(:running(celsius)) =>
      "At {celsius} °C, each day adds {celsius} degree-days. {comfort_at(celsius).advice}"
    some(:dated_ahead(until)) => "Part of this soak is dated {calendar.span_text(until - state.now)} from now, so the timer can't be trusted. "
      + "Check this device's clock, and then your readings and the draining."
  }
}
