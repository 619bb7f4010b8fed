// What the page knows: the real batches, any practice run, the time, and what's on show.
import storage
import widgets/dialog
import widgets/toasts
import ./rules/batch { Batch, Entry }
import ./rules/example { example_batch }
import ./rules/jobs { most_pressing }
import ./rules/notebook { Notebook, Practice, first_visit }
import ./rules/shed { Change, Id, first_id }
import ./rules/steps { Step }
import ./rules/units { Minute }
import ./calendar

// The area :unsent is the one that survives a browser being killed.
live saved = storage.slot(
  "rice-notebook",
  first_visit(),
  area: :unsent,
  on.outside_change: if not @is_practice { enter_with_undo.stop() },
)

// It isn't saved, so it belongs to this tab, and ends when that's closed or reloaded.
var practice: Practice? = none

var clock = read_clock()

live open_notebook = Notebook(@saved.value, @practice)

pub live shed = @open_notebook.shed()
pub live now = @open_notebook.now(@clock)
pub live calling_for_water = @open_notebook.calling_for_water(@clock)
pub live is_practice = @practice is not none
pub live is_unreadable = @saved.is_unreadable
pub live minutes_ahead = @open_notebook.minutes_ahead()

pub var on_show: Id? = most_pressing(@shed.under_way, @now)

// A batch that's added in practice can have the same id as a real one, so this is kept apart.
var on_show_before_practice: Id? = none

pub live lot = if @on_show is some(id) { @shed.lot(id) } else { none }

// With no batch on show, no step is drawn, and so this empty one is never seen.
pub live batch = @lot?.batch else Batch {}
pub live is_warm_enough = @batch.is_warm_enough(@now)

pub var step = @batch.current_step(@now)

fn read_clock() -> Minute {
  calendar.minute_of(Clock.now()) else panic("the device's clock is outside 1970 to 9999")
}

// It looks every second, so that a device that has just woken doesn't stamp an entry with the time
// when it fell asleep. Nothing is worked out again until the minute changes.
task tick {
  loop {
    await sleep(1s)
    @clock = read_clock()
  }
}

fn change_practice<E: Copy>(change: fn(edit Notebook) fails E) fails E {
  if not @is_practice { @on_show_before_practice = @on_show }
  var changed = copy @open_notebook
  change(edit changed)
  @practice = changed.practice
}

// It starts from the newest batches, which another tab may just have saved.
fn change_real(change: Change) {
  proved require @practice is none

  @saved.change(newest => {
    var changed = Notebook(newest, none)
    changed.apply(change)
    newest.real = changed.real
  })
}

fn apply(change: Change) {
  if @practice is none { change_real(change) } else { change_practice(it => it.apply(change)) }
}

fn id_on_show() -> Id {
  @on_show else panic("a batch's control was drawn with no batch on show")
}

// Makes an entry for the batch on show.
pub fn enter(entry: Entry) { apply(:enter(id_on_show(), entry)) }

pub action enter_with_undo(entry: Entry, message: Text, undo: Entry) {
  restart if running

  id = id_on_show()
  enter(entry) catch refusal {
    toasts.show(refusal.reason, kind: :warning)
    return
  }

  if not await toasts.show_with_button(message, "Undo") { return }
  apply(:enter(id, undo)) catch _ {
    toasts.show("That can't be undone, as the log has changed since.")
  }
}

// A real batch's Undo mustn't reach its practice copy, or the other way round.
task withdraw_undo {
  restart on @is_practice

  enter_with_undo.stop()
}

pub fn show(chosen: Step) { @step = chosen }

// Opens a batch at its current step.
pub fn choose(id: Id?) {
  @on_show = id
  @step = @batch.current_step(@now)
}

pub fn skip_ahead(minutes: Size) { change_practice(it => it.skip_ahead(minutes)) }

pub fn open_example() {
  today = calendar.date_of(@clock)
  underway = example_batch(today, calendar.noon_on(today), @clock)
  change_practice(it => it.practice_on(underway))
  choose(first_id)
}

pub action end_practice() {
  skip if running

  if @shed != @saved.value.real {
    is_sure = await dialog.confirm(
      "Leave the practice run?",
      detail: "What you entered while practicing will go. Your real batches are just as you left them.",
      accept: "Leave practice",
    )
    if not is_sure { return }
  }

  change_practice(it => it.end_practice())
  choose(@on_show_before_practice)
}

pub fn add_batch(name: Str) {
  apply(:add(name, @on_show))
  choose(@shed.under_way.last()?.id)
}
