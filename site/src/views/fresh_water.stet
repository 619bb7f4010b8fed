// The second timer, which calls for fresh water.
import icons { Icon }
import ../calendar
import ../rules/units { hour }
import ../state

// It's negative once the change is overdue, and none while the seed is out of the water.
live minutes_left = state.batch.fresh_water_due(state.now).map(due => due - state.now)

pub live is_due = state.batch.needs_fresh_water(state.now)

// From 0 for water that's just been changed, to 100 when the next change is due.
pub live staleness = match @minutes_left {
  some(minutes) => (100 - minutes * 100 / (state.batch.targets.water_hours * hour)).clamp(0, 100)
  none => 0
}

pub view FreshWater() {
  minutes = @minutes_left else return

  <section id="fresh-water" class="panel" class.calling={@is_due and not state.is_warm_enough}>
    <header>
      <div>
        <h3>
          <Icon name={icons.droplets}/>
          if @is_due {
            "Time for fresh water!"
          } else {
            "Fresh water in {calendar.span_text(minutes)}"
          }
        </h3>
        <p class="hint">
          "Due {calendar.date_and_time(state.now + minutes)} · "
          "{state.batch.water_changes.size.with_noun("change", "changes")} so far"
        </p>
      </div>
      <button id="change-water" on.click={change_water()}>"I changed the water"</button>
    </header>
    <progress aria-label="Freshness of the water" max="100" value={100 - @staleness}></progress>
  </section>
}

fn change_water() {
  if state.batch.water_changes.has(state.now) { return }
  state.enter_with_undo(
    :change_water(state.now),
    "Fresh water! The soak carries on.",
    :enter(:undo_water_change(state.now)),
  )
}
