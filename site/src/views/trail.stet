// The ways to get from one step to another.
import icons { Icon }
import widgets/tabs
import ../rules/steps { Step }
import ../state

pub view Trail() {
  <tabs.Tabs
    id="steps"
    class="trail"
    aria-label="Steps"
    items={Step.all}
    selected={state.step}
    on.select={state.show(value)}
  >
    view label(step) {
      <Marker step={step}/>
      <span class="step-name">{step.label}</span>
    }
  </tabs.Tabs>
}

view Marker(step: Step) {
  if not state.batch.is_open(step, state.now) {
    <span class="marker" role="img" aria-label="Locked"><Icon name={icons.lock}/></span>
  } else if state.batch.is_done(step, state.now) {
    <span class="marker done" role="img" aria-label="Done"><Icon name={icons.check}/></span>
  } else {
    <span class="marker">"{Int(step) + 1}"</span>
  }
}

pub view StepTitle(title: Str, children: view()) {
  <hgroup>
    <h2 id="step-title" tabindex="-1">{title}</h2>
    <p>children()</p>
  </hgroup>
}

pub view Onward(to: Step, children: view()) {
  <button type="button" class="primary onward" on.click={go_to(to)}>
    children()
    <Icon name={icons.arrow_right}/>
  </button>
}

// The button that was pressed goes with its step, so the focus moves to the new one's title.
pub action go_to(step: Step) {
  restart if running

  state.show(step)
  await next_draw()
  Window.focus("step-title")
  Window.scroll_to("top")
}
