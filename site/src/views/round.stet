// The round, which lists the batches under way.
import ../rules/shed { Lot }
import ../rules/units { in_degree_days }
import ../state

pub view Round() {
  <nav id="round" aria-label="The round">
    <ul>
      for lot in state.shed.under_way { <Line lot={lot}/> }
    </ul>
  </nav>
}

view Line(lot: Lot) {
  live is_on_show = state.on_show == lot.id

  <li class.on-show={@is_on_show}>
    <button class="lot ghost" aria-current={@is_on_show} on.click={state.choose(lot.id)}>
      <strong class="name">{lot.name}</strong>
      " "
      <span class="hint">
        "{in_degree_days(lot.batch.warmth(state.now))} of {lot.batch.targets.degree_days} degree-days"
      </span>
    </button>
  </li>
}
