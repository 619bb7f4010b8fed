import icons { Icon }
import widgets/dialog
import widgets/tabs
import widgets/toasts
import ./rules/notebook { Notebook }
import ./state
import ./views/counting { CountStep }
import ./views/draining { ClosedStep }
import ./views/preparing { FloatStep, RinseStep }
import ./views/soaking { SoakStep }
import ./views/sprouting { SproutStep }
import ./views/targets { TargetsButton }
import ./views/time_bar { TimeBar }
import ./views/trail { Trail }

const name = "Rice Seed Soaking Guide"

// No control, on any step, starts a new batch without a yes from her.
claim before Notebook.start_over(_) { dialog.confirm returned true }

// Going into practice, or out of it, saves nothing. So it can't reach another tab or her next
// visit.
claim never uses Storage.set except [state.enter, state.start_over]

// Every save goes through this, which can't be called during practice.
claim never uses Storage.set except [state.change_real]

view Page() {
  <title>
    {if state.calling_for_water is not none { "Fresh water, please! · {name}" } else { name }}
  </title>
  <div id="top" class="page light">
    <header>
      <img src="/grain.svg" alt="" width="44" height="44"/>
      <h1>{name}</h1>
      <TargetsButton/>
      <button class="ghost" aria-label="New batch" on.click={state.start_over()}>
        <Icon name={icons.rotate_ccw}/><span class="wide-only">"New batch"</span>
      </button>
    </header>
    <main>
      if state.is_unreadable {
        <p class="alert warning">"Your saved batch couldn't be read, so this is a new one."</p>
      }
      if state.is_practice and state.calling_for_water == :real {
        <p class="alert warning" role="alert">
          "Your real seed needs fresh water. This is the practice copy, so go back to real time to record the change."
        </p>
      }
      <Trail/>
      // The key drops a form that was begun on the practice batch, before it can reach the real
      // one.
      <tabs.Panel id="steps" key={state.is_practice}>
        match state.step {
          _ if not state.batch.is_open(state.step, state.now) => <ClosedStep/>
          :float => <FloatStep/>
          :rinse => <RinseStep/>
          :soak => <SoakStep/>
          :sprout => <SproutStep/>
          :count => <CountStep/>
        }
      </tabs.Panel>
    </main>
    <TimeBar/>
    <dialog.ConfirmDialog/>
    <toasts.ToastList/>
  </div>
}
