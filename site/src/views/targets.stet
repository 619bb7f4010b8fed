// The button and the dialog for adjusting the targets.
import editing { Draft }
import icons { Icon }
import widgets/dialog
import ../rules/targets { Targets }
import ../state

pub view TargetsButton() {
  var is_open = false

  <button
    class="ghost"
    aria-label="Targets"
    disabled={not state.is_under_way}
    on.click={@is_open = true}
  >
    <Icon name={icons.sliders_horizontal}/><span class="wide-only">"Targets"</span>
  </button>
  if @is_open {
    <TargetsDialog targets={state.batch.targets} on.close={@is_open = false}/>
  }
}

view TargetsDialog(targets: Targets, on.close) {
  // allow(unchecked-edit): Only her other tabs can change these, and the draft follows them.
  var draft = Draft.of(targets)

  fn save(chosen: Targets) {
    state.enter_or_warn(:set_targets(chosen))
    on.close()
  }

  <dialog.Dialog aria-label="Your targets" on.close={on.close()}>
    <h2>"Your targets"</h2>
    <form edits={edit @draft} key={1} on.submit={save(form)}>
      <label>
        "Warmth, in degree-days"
        <input id="degree_days" inputmode="numeric" value={edit @draft.degree_days}/>
        <small>
          "100 suits most rice in a cool spring, and 120 a slow variety. A tropical soak of a day or two is 30 to 60."
        </small>
      </label>
      <label>
        "Hours between water changes"
        <input id="water_hours" inputmode="numeric" value={edit @draft.water_hours}/>
        <small>"Try 48 in cold water, or 12 in warm."</small>
      </label>
      <label>
        "Hours of sprouting"
        <input id="sprout_hours" inputmode="numeric" value={edit @draft.sprout_hours}/>
        <small>"It usually takes 24 to 48."</small>
      </label>
      <label>
        "Percent sprouted before sowing"
        <input id="sprouted_percent" inputmode="numeric" value={edit @draft.sprouted_percent}/>
        <small>"Good seed reaches 80 to 90."</small>
      </label>
      <footer>
        <button type="button" on.click={on.close()}>"Cancel"</button>
        <button class="primary">"Save targets"</button>
      </footer>
    </form>
  </dialog.Dialog>
}
