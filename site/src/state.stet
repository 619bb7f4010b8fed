// What the page knows: the real batches, any practice run, the time, and what's on show.
import storage
import widgets/dialog
import widgets/toasts
import ./rules/batch { Batch, Entry }
import ./rules/batch_id { Id, first_id }
import ./rules/choice { Choice }
import ./rules/example { example_batch }
import ./rules/notebook { Notebook, Practice, first_visit }
import ./rules/readings { Reading }
import ./rules/refusal { Refusal }
import ./rules/sharing { others_sharing }
import ./rules/shed { Change, Lot }
import ./rules/steps { Step }
import ./rules/units { Minute }
import ./calendar
import ./wording { in_words }

// The area :unsent is the one that survives a browser being killed.
live saved =
  storage.slot("rice-notebook", first_visit(), area: :unsent, on.outside_change: hear_other_tab())

// It isn't saved, so it belongs to this tab, and ends when that's closed or reloaded.
var practice: Practice? = none

var clock = read_clock()

live open_notebook = Notebook(@saved.value, @practice)

pub live shed = @open_notebook.shed()
pub live now = @open_notebook.now(@clock)
pub live calling_for_water = @open_notebook.calling_for_water(@clock)
pub live is_practice = @practice is not none
pub live is_unreadable = @saved.is_unreadable
pub live minutes_ahead = @open_notebook.minutes_ahead()

var choice = Choice(@open_notebook, @now)

// The batch on show. It stays on show if another tab sows or deletes it, for its dialogs to go by.
pub live lot = @choice.lot(@open_notebook)
pub live is_under_way = @lot is some(lot) and @shed.lot(lot.id) is not none

// With no batch on show, no step is drawn, and so this empty one is never seen.
pub live batch = @lot?.batch else Batch {}
pub live is_warm_enough = @batch.is_warm_enough(@now)

pub var step = @batch.current_step(@now)

// These two are only for telling whether another tab's save has overtaken the Undo on offer.
var undo_offered_for: List<Id> = []
var last_known_save = @saved.value.real

fn hear_other_tab() {
  if not @is_practice and is_undo_overtaken() { enter_with_undo.stop() }
  keep_up_with_save()
  if not @is_practice and @lot is none { choose(none) }
}

fn keep_up_with_save() {
  @last_known_save = @saved.value.real
  @choice.keep_up_with(@open_notebook)
}

fn read_clock() -> Minute {
  calendar.minute_of(Clock.now()) else panic("the device's clock is outside 1970 to 9999")
}

// It looks every second, so that a device that has just woken doesn't stamp an entry with the time
// when it fell asleep. Nothing is worked out again until the minute changes.
task tick {
  loop {
    await sleep(1s)
    @clock = read_clock()
  }
}

fn change_practice<E: Copy>(change: fn(edit Notebook) fails E) fails E {
  var changed = copy @open_notebook
  change(edit changed)
  @practice = changed.practice
  @choice.keep_up_with(@open_notebook)
}

// It starts from the newest batches, which another tab may just have saved.
fn change_real(change: Change) -> List<Lot> {
  proved require @practice is none

  reached = @saved.change(newest => {
    lots = newest.real.reached_by(change)
    var changed = Notebook(newest, none)
    changed.apply(change)
    newest.real = changed.real
    lots
  })

  keep_up_with_save()
  reached
}

// Returns the batches under way that the change was made for.
fn apply(change: Change) -> List<Lot> {
  if @practice is none { return change_real(change) }
  reached = @shed.reached_by(change)
  change_practice(it => it.apply(change))
  reached
}

fn lot_on_show() -> Lot {
  @lot else panic("a batch's control was drawn with no batch on show")
}

// Makes an entry for the batch on show.
pub fn enter(entry: Entry) { _ = apply(:enter(lot_on_show().id, entry)) }

// The same, for a control that has no place of its own to say why it's refused.
pub fn enter_or_warn(entry: Entry) {
  enter(entry) catch refusal { warn(refusal) }
}

// Enters a reading for the batch on show and these others, or for none of them.
pub fn measure_together(others: [Id], reading: Reading) {
  lots = apply(:measure_together([lot_on_show().id] + others, reading))
  toasts.show("Added {reading.celsius} °C to {names_of(lots)}.", kind: :success)
}

// The names of the other batches that share this reading with the one on show, if there are any.
pub fn sharing(reading: Reading) -> Text? {
  others = others_sharing(@shed, try @lot?.id, reading)
  if others.is_empty() { none } else { names_of(others) }
}

fn names_of(lots: [Lot]) -> Text { in_words(lots.map(lot => lot.name)) }

fn warn(refusal: Refusal) { toasts.show(refusal.reason(), kind: :warning) }

// What pressing Undo does. `enter` is for the batch that was on show, and `restore_reading` puts a
// reading back in every batch that lost it.
pub type Undo = enter(Entry) | restore_reading(Reading)

pub action enter_with_undo(entry: Entry, message: Text, undo: Undo) {
  restart if running

  id = lot_on_show().id
  lots = apply(:enter(id, entry)) catch refusal { return warn(refusal) }
  ids = lots.map(lot => lot.id)
  @undo_offered_for = ids
  if not await toasts.show_with_button("{names_of(lots)}: {message}", "Undo") { return }

  change: Change = match undo {
    :enter(opposite) => :enter(id, opposite)
    :restore_reading(reading) => :restore_reading(id, ids, reading)
  }

  _ = apply(change) catch refusal {
    if refusal is :batch_sown | :batch_deleted { return warn(refusal) }
    toasts.show("That can't be undone, as the log has changed since.")
  }
}

// An Undo mustn't erase another tab's work on any of its batches.
fn is_undo_overtaken() -> Bool {
  @undo_offered_for.any(
    id => @saved.value.real.lot(id) is some(current)
      and @last_known_save.lot(id)?.batch != current.batch
  )
}

// A real batch's Undo mustn't reach its practice copy, or the other way round.
task withdraw_undo {
  restart on @is_practice

  enter_with_undo.stop()
}

pub fn show(wanted: Step) { @step = wanted }

// Opens a batch at its current step, or the most pressing one if that isn't under way.
pub fn choose(id: Id?) {
  @choice.choose(@open_notebook, id, @now)
  @step = @batch.current_step(@now)
}

pub fn skip_ahead(minutes: Size) { change_practice(it => it.skip_ahead(minutes)) }

pub fn open_example() {
  today = calendar.date_of(@clock)
  underway = example_batch(today, calendar.noon_on(today), @clock)
  change_practice(it => it.practice_on(underway))
  choose(first_id)
}

pub action end_practice() {
  skip if running

  if @shed != @saved.value.real {
    is_sure = await dialog.confirm(
      "Leave the practice run?",
      detail: "What you entered while practicing will go. Practice hasn't changed your real batches.",
      accept: "Leave practice",
    )
    if not is_sure { return }
  }

  change_practice(it => it.end_practice())

  // If another tab has sown or deleted her batch, the page says so, and she chooses the next.
  if @lot is none { choose(none) } else { @step = @batch.current_step(@now) }
}

pub fn add_batch(name: Str) {
  _ = apply(:add(name, @lot?.id))
  choose(@shed.under_way.last()?.id)
  Window.scroll_into_view("batch-name")
}

pub fn rename_batch(id: Id, name: Str) { _ = apply(:rename(id, name)) }

pub action delete_batch(id: Id, name: Text) {
  skip if running

  is_sure = await dialog.confirm(
    if @is_practice { "Delete the practice copy of {name}?" } else { "Delete {name}?" },
    detail: "Its ticks, readings, counts, targets and sowing day will go.",
    accept: "Delete this batch",
    is_destructive: true,
  )
  if not is_sure { return }
  _ = apply(:delete(id)) catch refusal { return warn(refusal) }
  if @lot?.id == id { choose(none) }
}

pub fn mark_sown() {
  Lot { id, name, .. } = lot_on_show()
  _ = apply(:sow(id, @now)) catch refusal { return warn(refusal) }
  toasts.show("{name} is sown, and has moved to Past batches.", kind: :success)
  choose(none)
  Window.scroll_to("top")
}

pub fn reopen(id: Id) {
  _ = apply(:reopen(id)) catch refusal { return warn(refusal) }
  choose(id)
  Window.scroll_to("top")
}
