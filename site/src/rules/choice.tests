import ./notebook { first_visit }
import ./shed { Change }

// As on the page, the choice keeps up with each change.
fn make(edit notebook: Notebook, edit choice: Choice, change: Change) {
  notebook.apply(change)
  choice.keep_up_with(notebook)
}

test "a batch that goes stays on show as she last saw it, until she chooses another" {
  var notebook = Notebook(first_visit(), none), choice = Choice(notebook, 0)
  changes: List<Change> = [:add("Sticky", none), :rename(1, "Red"), :delete(1)]
  for change in changes { make(edit notebook, edit choice, change) }
  expect choice.lot(notebook)?.name == "Red"
  choice.choose(notebook, each(some(1), none), 0)
  expect choice.lot(notebook)?.name == "Sticky"
}

test "each practice run begins and ends on her real batch, whichever she chooses during it" {
  var notebook = Notebook(first_visit(), none), choice = Choice(notebook, 0)
  for _ in 0..2 {
    notebook.skip_ahead(60)
    make(edit notebook, edit choice, :add("Late", none))
    expect choice.lot(notebook)?.name == "Batch 1"
    choice.choose(notebook, 2, 60)
    expect choice.lot(notebook)?.name == "Late"
    notebook.end_practice()
    choice.keep_up_with(notebook)
    expect choice.lot(notebook)?.name == "Batch 1"
  }
}
