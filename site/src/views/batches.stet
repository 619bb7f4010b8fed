// Adding a batch, and the bar that names the one on show.
import icons { Icon }
import widgets/dialog
import ../rules/shed { Lot }
import ../state

pub view NewBatchButton() {
  var is_open = false

  <button class="ghost" aria-label="New batch" on.click={@is_open = true}>
    <Icon name={icons.plus}/><span class="wide-only">"New batch"</span>
  </button>
  if @is_open { <NameDialog on.close={@is_open = false}/> }
}

pub view NameBar(lot: Lot) {
  <div class="name-bar">
    <p id="batch-name" tabindex="-1">{lot.name}</p>
  </div>
}

view NameDialog(on.close) {
  var name = ""
  var problem = ""

  live title = if state.is_practice { "Add a practice batch" } else { "Add a batch" }

  fn save() {
    state.add_batch(@name) catch refusal {
      @problem = refusal.reason
      return
    }

    on.close()
  }

  <dialog.Dialog aria-label={@title} on.close={on.close()}>
    <h2>{@title}</h2>
    <form on.submit={save()} on.input={@problem = ""}>
      <label>"Name" <input autocomplete="off" value={edit @name}/></label>
      if @problem != "" { <p class="problem" role="alert">{@problem}</p> }
      <footer>
        <button type="button" on.click={on.close()}>"Cancel"</button>
        <button class="primary">"Add batch"</button>
      </footer>
    </form>
  </dialog.Dialog>
}
