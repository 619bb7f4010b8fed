// What the page knows: the real batch, any practice run, the time, and which step is on show.
import storage
import widgets/dialog
import widgets/toasts
import ./rules/batch { Entry }
import ./rules/example { example_batch }
import ./rules/notebook { Notebook, Practice, Saved }
import ./rules/steps { Step }
import ./rules/units { Minute }
import ./calendar

// The area :unsent is the one that survives a browser being killed.
live saved = storage.slot(
  "rice-notebook",
  Saved {},
  area: :unsent,
  on.outside_change: if not @is_practice { enter_with_undo.stop() },
)

// It isn't saved, so it belongs to this tab, and ends when that's closed or reloaded.
var practice: Practice? = none

var clock = read_clock()

live open_notebook = Notebook(@saved.value, @practice)

pub live batch = @open_notebook.batch()
pub live now = @open_notebook.now(@clock)
pub live is_warm_enough = @batch.is_warm_enough(@now)
pub live calling_for_water = @open_notebook.calling_for_water(@clock)
pub live is_practice = @practice is not none
pub live is_unreadable = @saved.is_unreadable
pub live minutes_ahead = @open_notebook.minutes_ahead()

pub var step = @batch.current_step(@now)

fn read_clock() -> Minute {
  calendar.minute_of(Clock.now()) else panic("the device's clock is outside 1970 to 9999")
}

// It looks every second, so that a device that has just woken doesn't stamp an entry with the time
// when it fell asleep. Nothing is worked out again until the minute changes.
task tick {
  loop {
    await sleep(1s)
    @clock = read_clock()
  }
}

fn change_practice<E: Copy>(change: fn(edit Notebook) fails E) fails E {
  var changed = copy @open_notebook
  change(edit changed)
  @practice = changed.practice
}

// It starts from the newest batch, which another tab may just have saved.
fn change_real<E: Copy>(change: pure fn(edit Notebook) fails E) fails E {
  proved require @practice is none

  @saved.change(newest => {
    var changed = Notebook(newest, none)
    change(edit changed)
    newest.real = changed.real
  })
}

// Changes the batch that's on show.
fn change_batch<E: Copy>(change: pure fn(edit Notebook) fails E) fails E {
  if @practice is none { change_real(change) } else { change_practice(change) }
}

pub fn enter(entry: Entry) { change_batch(it => it.enter(entry)) }

pub action enter_with_undo(entry: Entry, message: Text, undo: Entry) {
  restart if running

  enter(entry) catch refusal {
    toasts.show(refusal.reason, kind: :warning)
    return
  }

  if not await toasts.show_with_button(message, "Undo") { return }
  enter(undo) catch _ {
    toasts.show("That can't be undone, as the log has changed since.")
  }
}

// An Undo belongs to the batch that it was offered for.
task withdraw_undo {
  restart on @is_practice

  enter_with_undo.stop()
}

pub fn show(chosen: Step) { @step = chosen }

pub fn skip_ahead(minutes: Size) { change_practice(it => it.skip_ahead(minutes)) }

pub fn open_example() {
  today = calendar.date_of(@clock)
  underway = example_batch(today, calendar.noon_on(today), @clock)
  change_practice(it => it.practice_on(underway))
}

pub action end_practice() {
  skip if running

  if @batch != @saved.value.real {
    is_sure = await dialog.confirm(
      "Leave the practice run?",
      detail: "What you entered while practicing will go. Your real batch is just as you left it.",
      accept: "Leave practice",
    )
    if not is_sure { return }
  }

  change_practice(it => it.end_practice())
  @step = @batch.current_step(@now)
}

pub action start_over() {
  skip if running

  is_sure = await dialog.confirm(
    if @is_practice { "Start a new practice batch?" } else { "Start a new batch?" },
    detail: "This one's ticks, readings, counts and sowing day will go. Your targets will stay.",
    accept: "Clear this batch",
    is_destructive: true,
  )
  if not is_sure { return }
  enter_with_undo.stop()
  change_batch(it => it.start_over())
  @step = :float
}
