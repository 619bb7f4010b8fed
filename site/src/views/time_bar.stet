// The bar along the bottom, which tells the time and skips ahead in it.
import icons { Icon }
import ../calendar
import ../rules/forecast
import ../rules/units { day, hour }
import ../state

pub view TimeBar() {
  live to_target = minutes_to_target()

  <aside class="time-bar" class.practice={state.is_practice} aria-label="Time">
    <div class="clock">
      <p>
        <small>{mode_text()}</small>
        <strong id="now">{calendar.date_and_time(state.now)}</strong>
      </p>
      if state.is_practice {
        <button class="back" on.click={state.end_practice()}>
          <Icon name={icons.undo_2}/>"Back to real time"
        </button>
      }
    </div>
    <div class="skips" role="group" aria-label="Skip ahead">
      <span class="caption"><Icon name={icons.fast_forward}/>"Skip ahead on a copy"</span>
      <button on.click={state.skip_ahead(hour)}>"+1 h"</button>
      <button on.click={state.skip_ahead(12 * hour)}>"+12 h"</button>
      <button on.click={state.skip_ahead(day)}>"+1 day"</button>
      <button disabled={@to_target == 0} on.click={state.skip_ahead(@to_target)}>
        "To the target"
      </button>
    </div>
  </aside>
}

fn mode_text() -> Text {
  if not state.is_practice { return "Real time" }
  if state.minutes_ahead == 0 { return "Practice copy" }
  "Practice, {calendar.span_text(state.minutes_ahead)} ahead"
}

// It's 0 if the target is behind her, or isn't on its way.
fn minutes_to_target() -> Size {
  if not state.is_under_way { return 0 }
  soak = state.batch.soak else return 0
  finish = forecast.reaches(soak, state.batch.targets.warmth()) else return 0
  max(0, finish - state.now)
}
