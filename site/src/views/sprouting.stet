// Sprouting, which is timed by the clock from the draining.
import ../art/nest { Nest }
import ../calendar
import ../rules/schedule
import ../rules/units { hour }
import ../state
import ./checklist { Checklist }
import ./past { Sowing }
import ./plan { Plan }
import ./trail { Onward, StepTitle }

pub view SproutStep() {
  count_at = schedule.expected(state.batch, state.now)?.count_at else return
  minutes_left = count_at - state.now
  length = state.batch.targets.sprout_hours * hour
  grown = ((length - minutes_left) * 100 / length).clamp(0, 100)

  <div class="step">
    <figure class="picture">
      <Nest
        grown={grown}
        is_wrapped={state.batch.ticked.has(:wrap)}
        is_warm={state.batch.ticked.has(:keep_warm)}
      />
      <figcaption>
        <p id="sprout-timer">
          if minutes_left > 0 {
            <strong class="figure">{calendar.span_text(minutes_left)}</strong>" until you count"
          } else {
            <strong class="figure">"Time to count!"</strong>
          }
        </p>
        <progress aria-label="Sprouting time" max="100" value={grown}></progress>
      </figcaption>
    </figure>
    <div class="work">
      <StepTitle title="Sprout it somewhere warm">
        "Watch for white tips about 1 mm long. Longer ones tangle and break when you sow."
      </StepTitle>
      <Checklist step={:sprout}/>
      <Onward to={:count}>"Count a sample"</Onward>
      <Plan/>
      <Sowing/>
    </div>
  </div>
}
