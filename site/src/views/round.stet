// The round, which lists the batches under way and what each needs.
import ../calendar
import ../rules/batch_id { Id }
import ../rules/jobs { Job, Kind }
import ../rules/shed { Lot }
import ../rules/units { in_degree_days }
import ../state

pub view Round() {
  <nav id="round" aria-label="The round">
    <ul>
      for lot in state.shed.under_way { <Line lot={lot}/> }
    </ul>
  </nav>
}

view Line(lot: Lot) {
  live is_on_show = state.lot?.id == lot.id
  live to_do = jobs.to_show(lot.batch, state.now)

  <li class.on-show={@is_on_show}>
    <button class="lot ghost" aria-current={@is_on_show} on.click={go_to_batch(lot.id)}>
      <strong class="name">{lot.name}</strong>
      " "
      <span class="hint">
        "{in_degree_days(lot.batch.warmth(state.now))} of {lot.batch.targets.degree_days} degree-days"
      </span>
    </button>
    <div class="jobs">
      for job in @to_do { <JobButton lot={lot} job={job}/> }
      if @to_do.is_empty() {
        <p class="hint">
          if lot.batch.soak is none {
            "The soak hasn't started."
          } else {
            "Drained short of its target."
          }
        </p>
      }
    </div>
  </li>
}

view JobButton(lot: Lot, job: Job) {
  live is_due = job.is_due(state.now)
  live words = "{job.kind.label} {if @is_due { "due" } else { "next" }}"

  <button
    class="job"
    class.due={@is_due}
    aria-label="{lot.name}: {@words}, {calendar.date_and_time(job.at)}"
    on.click={go_to_job(lot.id, job.kind)}
  >
    <strong>{@words}</strong>
    " "
    <small>
      "{calendar.date_text(calendar.date_of(job.at))}, " <span>{calendar.time_text(job.at)}</span>
    </small>
  </button>
}

// A long round would otherwise hide the batch that she has chosen.
action go_to_batch(id: Id) {
  restart if running

  state.choose(id)
  await next_draw()
  Window.focus("batch-name")
  Window.scroll_into_view("batch-name")
}

table control_for(kind: Kind) -> Str {
  :drain       => "drain-tick"
  :fresh_water => "change-water"
  :reading     => "new-reading"
  :count       => "sprouted"
  :sow         => "mark-sown"
}

action go_to_job(id: Id, kind: Kind) {
  restart if running

  state.choose(id)
  state.show(kind.step)
  await next_draw()
  Window.focus(control_for(kind))
  Window.scroll_to(control_for(kind))
}
