// The tick for draining, and the gate that it helps to open.
import icons { Icon }
import widgets/dialog
import ../calendar
import ../rules/batch { Entry }
import ../rules/soak { Soak }
import ../rules/units { Minute, in_degree_days }
import ../state
import ./dry_spells { DrySpells }
import ./soak_picture { SoakPicture }
import ./trail { Onward, StepTitle }

live is_drained = state.batch.is_drained()

table advice(is_reached: Bool, is_ticked: Bool) -> Str {
  false | false => "Not yet. Wait for the warmth target first."
  true  | false => "The seed has had its warmth. Pour off the water, and tick this."
  false | true  => "It's short of its warmth. Untick this to soak it some more, or lower the target."
  true  | true  => "The seed is plump and drained, so sprouting is open."
}

pub view Draining(soak: Soak) {
  var asking_about: Minute? = none

  fn untick() {
    if soak.drained_at is some(at) and at < state.now {
      @asking_about = at
    } else {
      state.enter_or_warn(:undo_drain)
    }
  }

  <section id="draining" class="panel" class.calling={state.is_warm_enough != @is_drained}>
    <header>
      <label class="tick">
        <input
          id="drain-tick"
          type="checkbox"
          aria-label="I've drained the tub"
          aria-describedby="drain-advice"
          checked={@is_drained}
          on.change={if checked { state.enter_or_warn(:drain(state.now)) } else { untick() }}
        />
        <strong>"I've drained the tub"</strong>
        <span id="drain-advice" class="hint">{advice(state.is_warm_enough, @is_drained)}</span>
      </label>
      if state.batch.is_sprouting_open(state.now) {
        <Onward to={:sprout}>"On to sprouting"</Onward>
      }
    </header>
    <DrySpells soak={soak}/>
    if soak.drained_at is some(at) and @asking_about == at {
      <Undraining drained_at={at} on.close={@asking_about = none}/>
    }
  </section>
}

// Only she knows whether the tick was a slip, and so whether the time since then should count.
view Undraining(drained_at: Minute, on.close) {
  fn answer(entry: Entry) {
    state.enter_or_warn(entry)
    on.close()
  }

  <dialog.Dialog aria-label="Was the seed out of the water?" on.close={on.close()}>
    <h2>"Was the seed out of the water?"</h2>
    <p>
      "You ticked off draining on {calendar.date_and_time(drained_at)}. Time out of the water adds no warmth."
    </p>
    <div class="answers">
      <button on.click={answer(:undo_drain)}>"No, it stayed in"</button>
      <button on.click={answer(:put_back(state.now))}>"Yes, it's back in now"</button>
      <button class="ghost" on.click={on.close()}>"Cancel"</button>
    </div>
  </dialog.Dialog>
}

// This stands in for the last two steps until sprouting is open.
pub view ClosedStep() {
  <div class="step">
    <SoakPicture/>
    <div class="work">
      <StepTitle title="The soak comes first">
        "Sprouting and counting open as soon as both of these are true."
      </StepTitle>
      <Condition title="The warmth target is reached" is_met={state.is_warm_enough}>
        "{in_degree_days(state.batch.warmth(state.now))} of {state.batch.targets.degree_days} degree-days"
      </Condition>
      <Condition title="Draining is ticked off" is_met={@is_drained}>
        "You'll find the tick in the Soak step."
      </Condition>
      <Onward to={:soak}>"Go to the soak"</Onward>
    </div>
  </div>
}

view Condition(title: Str, is_met: Bool, children: view()) {
  <section class="panel condition">
    <header>
      <div><h3>{title}</h3><p class="hint">children()</p></div>
      <span class="badge" class.success={is_met}>
        if is_met { <Icon name={icons.check}/>"Yes" } else { "Not yet" }
      </span>
    </header>
  </section>
}
