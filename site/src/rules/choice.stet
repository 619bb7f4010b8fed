// Which batch a tab has on show.
import ./batch_id { Id }
import ./jobs { most_pressing }
import ./notebook { Notebook }
import ./shed { Lot }
import ./units { Minute }

// She has a choice among the real batches and another in practice, since a batch that's added in
// practice can have the same id as a real one. Each is kept whole, so that it can still be named
// once another tab has sown or deleted it.
pub type Choice { real: Lot? = none, practice: Lot? = none }

// The page opens on the most pressing batch.
pub fn Choice.new(notebook: Notebook, now: Minute) -> Choice {
  var choice = Choice {}
  choice.choose(notebook, none, now)
  choice
}

// The batch on show. If it's no longer under way, this is how she last saw it. She's never moved to
// another unawares, or she might enter for the wrong tub.
pub fn Choice.lot(self, notebook: Notebook) -> Lot? {
  chosen = try if notebook.practice is none { @real } else { @practice }
  notebook.shed().lot(chosen.id) else chosen
}

// Takes the batch that's wanted, or the most pressing one if that isn't under way.
pub fn Choice.choose(edit self, notebook: Notebook, wanted: Id?, now: Minute) {
  var lot = lot_for(notebook, wanted)
  if lot is none {
    lot = lot_for(notebook, most_pressing(notebook.shed().under_way, now))
  }

  if notebook.practice is none { @real = lot }
  @practice = lot
}

// This has to follow every change to the notebook. It never changes which batch is on show.
pub fn Choice.keep_up_with(edit self, notebook: Notebook) {
  if @real is some(seen) and notebook.real.lot(seen.id) is some(current) { @real = current }

  // The next practice run will begin on her real batch.
  if notebook.practice is none { @practice = @real }
}

fn lot_for(notebook: Notebook, id: Id?) -> Lot? { notebook.shed().lot(try id) }
