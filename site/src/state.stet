// What the page knows: the real batches, any practice run, the time, and what's on show.
import storage
import widgets/dialog
import widgets/toasts
import ./rules/batch { Batch, Entry }
import ./rules/batch_id { Id, first_id }
import ./rules/example { example_batch }
import ./rules/jobs { most_pressing }
import ./rules/notebook { Notebook, Practice, first_visit }
import ./rules/readings { Reading }
import ./rules/refusal { Refusal }
import ./rules/sharing { others_sharing }
import ./rules/shed { Change, Lot }
import ./rules/steps { Step }
import ./rules/units { Minute }
import ./calendar
import ./wording { in_words }

// The area :unsent is the one that survives a browser being killed.
live saved =
  storage.slot("rice-notebook", first_visit(), area: :unsent, on.outside_change: hear_other_tab())

// It isn't saved, so it belongs to this tab, and ends when that's closed or reloaded.
var practice: Practice? = none

var clock = read_clock()

live open_notebook = Notebook(@saved.value, @practice)

pub live shed = @open_notebook.shed()
pub live now = @open_notebook.now(@clock)
pub live calling_for_water = @open_notebook.calling_for_water(@clock)
pub live is_practice = @practice is not none
pub live is_unreadable = @saved.is_unreadable
pub live minutes_ahead = @open_notebook.minutes_ahead()

// The real batches as they were before another tab's latest save.
var last_heard = @saved.value.real

// The batch on show, as she last saw it. Its dialogs go by this if another tab sows or deletes it.
var chosen = lot_for(most_pressing(@shed.under_way, @now))

pub live on_show = @chosen?.id

// A batch that's added in practice can have the same id as a real one, so this is kept apart.
var chosen_before_practice: Lot? = none

var undo_offered_for: List<Id> = []

pub live lot = if lot_for(@on_show) is some(current) { some(current) } else { @chosen }
pub live is_under_way = lot_for(@on_show) is not none

// With no batch on show, no step is drawn, and so this empty one is never seen.
pub live batch = @lot?.batch else Batch {}
pub live is_warm_enough = @batch.is_warm_enough(@now)

pub var step = @batch.current_step(@now)

fn lot_for(id: Id?) -> Lot? { @shed.lot(try id) }

fn hear_other_tab() {
  before = replace(edit @last_heard, @saved.value.real)
  if @is_practice {
    if @chosen_before_practice is some(hers) and before.lot(hers.id) is some(seen) {
      @chosen_before_practice = seen
    }

    return
  }

  // An Undo mustn't erase the other tab's work on any of its batches.
  for id in @undo_offered_for {
    if lot_for(id) is some(current) and before.lot(id)?.batch != current.batch {
      enter_with_undo.stop()
    }
  }

  // She's never moved from one batch to another unawares, or she might enter for the wrong tub.
  id = @on_show else return choose(none)
  if before.lot(id) is some(seen) { @chosen = seen }
}

fn read_clock() -> Minute {
  calendar.minute_of(Clock.now()) else panic("the device's clock is outside 1970 to 9999")
}

// It looks every second, so that a device that has just woken doesn't stamp an entry with the time
// when it fell asleep. Nothing is worked out again until the minute changes.
task tick {
  loop {
    await sleep(1s)
    @clock = read_clock()
  }
}

fn change_practice<E: Copy>(change: fn(edit Notebook) fails E) fails E {
  if not @is_practice { @chosen_before_practice = @lot }
  var changed = copy @open_notebook
  change(edit changed)
  @practice = changed.practice
}

// It starts from the newest batches, which another tab may just have saved.
fn change_real(change: Change) -> List<Lot> {
  proved require @practice is none

  subjects = @saved.change(newest => {
    lots = newest.real.reached_by(change)
    var changed = Notebook(newest, none)
    changed.apply(change)
    newest.real = changed.real
    lots
  })

  @last_heard = @saved.value.real
  subjects
}

// Returns the batches under way that the change was made for.
fn apply(change: Change) -> List<Lot> {
  if @practice is none { return change_real(change) }
  subjects = @shed.reached_by(change)
  change_practice(it => it.apply(change))
  subjects
}

fn lot_on_show() -> Lot {
  @lot else panic("a batch's control was drawn with no batch on show")
}

// Makes an entry for the batch on show.
pub fn enter(entry: Entry) { _ = apply(:enter(lot_on_show().id, entry)) }

// The same, for a control that has no place of its own to say why it's refused.
pub fn enter_or_warn(entry: Entry) {
  enter(entry) catch refusal { warn(refusal) }
}

// Enters a reading for the batch on show and these others, or for none of them.
pub fn measure_together(others: [Id], reading: Reading) {
  lots = apply(:measure_together([lot_on_show().id] + others, reading))
  toasts.show("Added {reading.celsius} °C to {names_of(lots)}.", kind: :success)
}

// The names of the other batches that share this reading with the one on show, if there are any.
pub fn sharing(reading: Reading) -> Text? {
  others = others_sharing(@shed, try @on_show, reading)
  if others.is_empty() { none } else { names_of(others) }
}

fn names_of(lots: [Lot]) -> Text { in_words(lots.map(lot => lot.name)) }

fn warn(refusal: Refusal) { toasts.show(refusal.reason(), kind: :warning) }

pub action enter_with_undo(entry: Entry, message: Text, undo: Entry) {
  restart if running

  id = lot_on_show().id
  lots = apply(:enter(id, entry)) catch refusal { return warn(refusal) }
  ids = lots.map(lot => lot.id)
  @undo_offered_for = ids
  if not await toasts.show_with_button("{names_of(lots)}: {message}", "Undo") { return }

  // Only a reading can have been taken from several batches.
  _ = apply(
    if undo is :measure(reading) { :restore_reading(id, ids, reading) } else { :enter(id, undo) }
  ) catch refusal {
    if refusal is :batch_sown | :batch_deleted { return warn(refusal) }
    toasts.show("That can't be undone, as the log has changed since.")
  }
}

// A real batch's Undo mustn't reach its practice copy, or the other way round.
task withdraw_undo {
  restart on @is_practice

  enter_with_undo.stop()
}

pub fn show(wanted: Step) { @step = wanted }

// Opens a batch at its current step, or the most pressing one if that isn't under way.
pub fn choose(id: Id?) {
  @chosen = lot_for(id)
  if @chosen is none { @chosen = lot_for(most_pressing(@shed.under_way, @now)) }
  @step = @batch.current_step(@now)
}

pub fn skip_ahead(minutes: Size) { change_practice(it => it.skip_ahead(minutes)) }

pub fn open_example() {
  today = calendar.date_of(@clock)
  underway = example_batch(today, calendar.noon_on(today), @clock)
  change_practice(it => it.practice_on(underway))
  choose(first_id)
}

pub action end_practice() {
  skip if running

  if @shed != @saved.value.real {
    is_sure = await dialog.confirm(
      "Leave the practice run?",
      detail: "What you entered while practicing will go. Practice hasn't changed your real batches.",
      accept: "Leave practice",
    )
    if not is_sure { return }
  }

  change_practice(it => it.end_practice())

  // If another tab has sown or deleted her batch, the page says so, and she chooses the next.
  @chosen = @chosen_before_practice
  if @chosen is none { choose(none) } else { @step = @batch.current_step(@now) }
}

pub fn add_batch(name: Str) {
  _ = apply(:add(name, @on_show))
  choose(@shed.under_way.last()?.id)
  Window.scroll_into_view("batch-name")
}

pub fn rename_batch(id: Id, name: Str) { _ = apply(:rename(id, name)) }

pub action delete_batch(id: Id, name: Text) {
  skip if running

  is_sure = await dialog.confirm(
    if @is_practice { "Delete the practice copy of {name}?" } else { "Delete {name}?" },
    detail: "Its ticks, readings, counts, targets and sowing day will go.",
    accept: "Delete this batch",
    is_destructive: true,
  )
  if not is_sure { return }
  _ = apply(:delete(id)) catch refusal { return warn(refusal) }
  if @on_show == id { choose(none) }
}

pub fn mark_sown() {
  Lot { id, name, .. } = lot_on_show()
  _ = apply(:sow(id, @now)) catch refusal { return warn(refusal) }
  toasts.show("{name} is sown, and has moved to Past batches.", kind: :success)
  choose(none)
  Window.scroll_to("top")
}

pub fn reopen(id: Id) {
  _ = apply(:reopen(id)) catch refusal { return warn(refusal) }
  choose(id)
  Window.scroll_to("top")
}
