// The last step, where a sample says whether to sow or wait.
import icons { Icon }
import ../art/tray { Tray }
import ../calendar
import ../rules/sample { Sample, SampleSize, Sprouted, sample_size_limits, sprouted_limits }
import ../state
import ./past { Sowing }
import ./trail { StepTitle }

const usual_size = 100

live goal = state.batch.targets.sprouted_percent
live latest = state.batch.latest_sample()

pub view CountStep() {
  var grains: SampleSize? = @latest?.grains else usual_size
  var sprouted: Sprouted? = none
  var is_refused = false

  live is_too_many = @grains is some(grains) and @sprouted is some(sprouted) and sprouted > grains

  fn record() {
    if @grains is some(grains) and @sprouted is some(sprouted) and not @is_too_many {
      state.enter_or_warn(:count(Sample { at: state.now, grains, sprouted }))
      (@sprouted, @is_refused) = (none, false)
    } else {
      @is_refused = true
    }
  }

  <div class="step">
    <figure class="picture">
      // The tray follows her typing, and otherwise shows the last count.
      if @sprouted is none and @latest is some(sample) {
        <Tray grains={sample.grains} sprouted={sample.sprouted} is_ready={sample.says_sow(@goal)}/>
      } else {
        size = @grains else usual_size
        <Tray grains={size} sprouted={min(@sprouted else 0, size)} is_ready={false}/>
      }
    </figure>
    <div class="work" tabindex="-1">
      <StepTitle title="Sow, or wait?">
        "Take a pinch from the middle of the bag without choosing, and count the grains that show a "
        "white tip. Your goal is {@goal}%."
      </StepTitle>
      // Without `novalidate`, the browser would stop a bad number before the form could say why.
      <form class="panel" novalidate on.submit={record()} on.input={@is_refused = false}>
        <label>
          "Grains in the sample" <input inputmode="numeric" required value={edit @grains}/>
        </label>
        <label>
          "Sprouted grains" <input id="sprouted" inputmode="numeric" value={edit @sprouted}/>
        </label>
        <button class="primary">"Check the count"</button>
        if @is_refused and @grains is none {
          <p class="problem" role="alert">{sample_size_limits}</p>
        }
        if @is_too_many {
          <p class="problem" role="alert">"That's more sprouts than there are grains."</p>
        }
        if @is_refused and (@sprouted is none or @is_too_many) {
          <p class="problem" role="alert">{sprouted_limits}</p>
        }
      </form>
      <div role="status">
        if @latest is some(sample) { <Advice sample={sample}/> }
      </div>
      <Sowing/>
      if not state.batch.samples.is_empty() { <PastCounts/> }
    </div>
  </div>
}

view Advice(sample: Sample) {
  <section id="advice" class="panel {if sample.says_sow(@goal) { "sow" } else { "calling" }}">
    if sample.says_sow(@goal) {
      <p class="figure">"Time to sow!"</p>
      <p>
        "{sample.percent()}% have sprouted. Spread the seed in the shade until it stops sticking to your hand, and sow."
      </p>
    } else {
      <p class="figure">"Wait a little"</p>
      <p>
        "{sample.percent()}% have sprouted, which is {sample.shortfall(@goal).with_noun("grain", "grains")} short. "
        "Keep the seed warm and damp, and count again in half a day. "
        "If the count stops rising, the seed is weak, so lower your goal and sow more thickly."
      </p>
    }
  </section>
}

view PastCounts() {
  <section class="panel">
    <h3><Icon name={icons.sprout}/>"Your counts"</h3>
    <ul id="counts" class="list">
      for sample in state.batch.samples.reversed() key (sample.at, sample.grains, sample.sprouted) {
        tally = "{sample.sprouted} of {sample.grains}"
        <li>
          <div>
            <strong>"{tally}, or {sample.percent()}%"</strong>
            <small>{calendar.date_and_time(sample.at)}</small>
          </div>
          <button class="icon ghost" aria-label="Remove {tally}" on.click={remove(sample)}>
            <Icon name={icons.trash_2}/>
          </button>
        </li>
      }
    </ul>
  </section>
}

fn remove(sample: Sample) {
  position = state.batch.samples.find(sample) else return
  state.enter_with_undo(
    :remove_count(sample),
    "Count removed.",
    :enter(:restore_count(sample, position)),
  )
}
