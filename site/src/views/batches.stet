// Adding, renaming and deleting a batch, and the bar that names the one on show.
import icons { Icon }
import widgets/dialog
import ../rules/batch_id { Id }
import ../rules/shed { Lot }
import ../state

pub view NewBatchButton() {
  var is_open = false

  <button class="ghost" aria-label="New batch" on.click={@is_open = true}>
    <Icon name={icons.plus}/><span class="wide-only">"New batch"</span>
  </button>
  if @is_open { <NameDialog on.close={@is_open = false}/> }
}

pub view NameBar(lot: Lot) {
  var is_renaming = false

  <div class="name-bar">
    <p id="batch-name" tabindex="-1">{lot.name}</p>
    <button class="icon ghost" aria-label="Rename {lot.name}" on.click={@is_renaming = true}>
      <Icon name={icons.pencil}/>
    </button>
    <DeleteButton id={lot.id} name={lot.name}/>
  </div>
  if @is_renaming {
    <NameDialog renamed={lot.id} old_name={lot.name} on.close={@is_renaming = false}/>
  }
}

pub view DeleteButton(id: Id, name: Str) {
  <button
    class="icon ghost delete"
    aria-label="Delete {name}"
    on.click={state.delete_batch(id, name)}
  >
    <Icon name={icons.trash_2}/>
  </button>
}

pub view NoBatches() {
  var is_adding = false

  <section id="no-batches" class="panel">
    <h2>"No batch is under way"</h2>
    <p>"Add one when you have seed to soak."</p>
    <button class="primary onward" on.click={@is_adding = true}>"Start a new batch"</button>
  </section>
  if @is_adding { <NameDialog on.close={@is_adding = false}/> }
}

// This stands in for the batch on show, once another tab has taken it out of the round.
pub view Departed(lot: Lot) {
  live fate = if state.shed.is_sown(lot.id) { "sown" } else { "deleted" }

  <p class="alert warning" role="alert">
    "The batch that you had open, {lot.name}, was {@fate} in another tab, so it takes no more entries."
  </p>
}

table title_for(is_renaming: Bool, is_practice: Bool) -> Str {
  false | false => "Add a batch"
  false | true  => "Add a practice batch"
  true  | false => "Rename this batch"
  true  | true  => "Rename this practice batch"
}

// It adds a batch, unless it's given one to rename.
view NameDialog(renamed: Id? = none, old_name: Str = "", on.close) {
  var name: Text = old_name
  var problem = ""

  live title = title_for(renamed is not none, state.is_practice)

  fn save() {
    {
      if renamed is some(id) { state.rename_batch(id, @name) } else { state.add_batch(@name) }
    } catch refusal {
      @problem = refusal.reason()
      return
    }

    on.close()
  }

  <dialog.Dialog aria-label={@title} on.close={on.close()}>
    <h2>{@title}</h2>
    <form on.submit={save()} on.input={@problem = ""}>
      <label>"Name" <input autocomplete="off" value={edit @name}/></label>
      if @problem != "" { <p class="problem" role="alert">{@problem}</p> }
      <footer>
        <button type="button" on.click={on.close()}>"Cancel"</button>
        <button class="primary">
          if renamed is none { "Add batch" } else { "Save name" }
        </button>
      </footer>
    </form>
  </dialog.Dialog>
}
