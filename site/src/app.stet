import widgets/dialog
import widgets/tabs
import widgets/toasts
import ./rules/shed { Lot, Shed }
import ./state
import ./views/batches { Departed, NameBar, NewBatchButton, NoBatches }
import ./views/counting { CountStep }
import ./views/draining { ClosedStep }
import ./views/past { PastBatches }
import ./views/preparing { FloatStep, RinseStep }
import ./views/round { Round }
import ./views/soaking { SoakStep }
import ./views/sprouting { SproutStep }
import ./views/targets { TargetsButton }
import ./views/time_bar { TimeBar }
import ./views/trail { Trail }
import ./wording { in_words }

const name = "Rice Seed Soaking Guide"

// No control, on any step, deletes a batch without a yes from her.
claim before Shed.delete(_, _) { dialog.confirm returned true }

// Going into practice, or out of it, saves nothing. So it can't reach another tab or her next
// visit.
claim never uses Storage.set except [
  state.enter,
  state.enter_with_undo,
  state.measure_together,
  state.add_batch,
  state.rename_batch,
  state.delete_batch,
  state.mark_sown,
  state.reopen,
]

// Every save goes through this, which can't be called during practice.
claim never uses Storage.set except [state.change_real]

view Page() {
  live real_calls = state.calling_for_water.real
  live calls = @real_calls + state.calling_for_water.practice.map(it => "{it} (practice)")

  <title>
    {if @calls.is_empty() { name } else { "Fresh water for {in_words(@calls)}! · {name}" }}
  </title>
  <div id="top" class="page light">
    <header>
      <img src="/grain.svg" alt="" width="44" height="44"/>
      <h1>{name}</h1>
      <TargetsButton/>
      <NewBatchButton/>
    </header>
    <main tabindex="-1">
      if state.is_unreadable {
        <p class="alert warning">"Your saved batches couldn't be read, so this is a new one."</p>
      }
      if state.is_practice and not @real_calls.is_empty() {
        <p class="alert warning" role="alert">
          "Your real seed needs fresh water: {in_words(@real_calls)}. This is the practice copy, so go back to real time to record the change."
        </p>
      }
      if state.lot is some(lot) and not state.is_under_way { <Departed lot={lot}/> }
      if state.shed.under_way.is_empty() { <NoBatches/> } else { <Round/> }
      // The key drops a form that was begun on one batch, or on its practice copy, before it can
      // reach another.
      if state.lot is some(lot) {
        <BatchOnShow key={(state.is_practice, lot.id)} lot={lot}/>
      }
      if not state.shed.past.is_empty() { <PastBatches/> }
    </main>
    <TimeBar/>
    <dialog.ConfirmDialog/>
    <toasts.ToastList/>
  </div>
}

view BatchOnShow(lot: Lot) {
  <section id="batch" class.departed={not state.is_under_way} aria-labelledby="batch-name">
    <NameBar lot={lot}/>
    <Trail/>
    <tabs.Panel id="steps">
      match state.step {
        _ if not state.batch.is_open(state.step, state.now) => <ClosedStep/>
        :float => <FloatStep/>
        :rinse => <RinseStep/>
        :soak => <SoakStep/>
        :sprout => <SproutStep/>
        :count => <CountStep/>
      }
    </tabs.Panel>
  </section>
}
