// The one form for a water temperature, whether it starts the soak, adds to it or corrects it.
import editing { Draft }
import widgets/dialog
import ../calendar
import ../rules/batch { Entry }
import ../rules/batch_id { Id }
import ../rules/readings { Reading }
import ../rules/sharing { others_in_water }
import ../rules/shed { Lot }
import ../rules/units { Celsius, Minute, celsius_limits }
import ../state

pub type Purpose = start | measure | correct(Reading)

table button_label(purpose: Purpose) -> Str {
  :start      => "Start the soak"
  :measure    => "Add reading"
  :correct(_) => "Save correction"
}

fn entry_for(purpose: Purpose, reading: Reading) -> Entry {
  match purpose {
    :start => :start(reading)
    :measure => :measure(reading)
    :correct(wrong) => :correct(wrong, reading)
  }
}

pub view ReadingForm(purpose: Purpose, on.saved, children: view()) {
  // A plain var would lose a refused number at her next click, as on "Earlier…".
  var celsius = if purpose is :correct(wrong) {
    Draft<Celsius>.of(wrong.celsius)
  } else {
    Draft<Celsius>.blank()
  }

  var taken: Moment? = if purpose is :correct(wrong) { calendar.moment_of(wrong.at) } else { none }
  var is_earlier = purpose is :correct(_)
  var ticked: List<Id> = []
  var problem = ""

  live others = if purpose is :measure and state.lot is some(lot) {
    others_in_water(state.shed, lot.id)
  } else {
    []
  }

  live offered = @others.map(lot => lot.id)

  // A tick goes with its box, so that it isn't there if the batch goes back in the water.
  task drop_lost_ticks {
    restart on @offered

    @ticked.retain(id => @offered.has(id))
  }

  fn chosen_time() -> Minute? {
    if @is_earlier { calendar.minute_of(try @taken) } else { state.now }
  }

  fn submit() {
    temperature = @celsius.value() else {
      @problem = celsius_limits
      return
    }

    if chosen_time() is some(at) and at <= state.now {
      await save(Reading { at, celsius: temperature })
    } else {
      @problem = "Check the date and time. A reading can't be in the future."
    }
  }

  fn save(reading: Reading) {
    var entry = entry_for(purpose, reading)
    if @ticked.is_empty() and purpose is :measure and logged_at(reading.at) is some(logged) {
      if not await asks_to_replace(logged) { return }
      entry = :correct(logged, reading)
    }

    {
      if @ticked.is_empty() { state.enter(entry) } else { state.measure_together(@ticked, reading) }
    } catch refusal {
      @problem = refusal.reason()
      return
    }

    (@celsius, @is_earlier, @ticked, @problem) = (Draft<Celsius>.blank(), false, [], "")
    await on.saved()
  }

  // Without `novalidate`, the browser would stop a bad number before `submit` could say why.
  <form novalidate on.submit={await submit()} on.input={@problem = ""}>
    if state.is_practice {
      <p class="practice-note">"This is a practice run, so entries won't be kept."</p>
    }
    <label class="temperature">
      "Water temperature"
      <span class="input">
        <input
          id={if purpose is :correct(_) { "corrected-reading" } else { "new-reading" }}
          inputmode="decimal"
          aria-label="Water temperature in °C"
          autocomplete="off"
          value={edit @celsius}
        />
        "°C"
      </span>
    </label>
    if @is_earlier {
      <label>"Date and time" <input type="datetime-local" required value={edit @taken}/></label>
    }
    if not @others.is_empty() { <AlsoFor lots={@others} ticked={edit @ticked}/> }
    <div class="buttons">
      <button class="primary">{button_label(purpose)}</button>
      if purpose is not :correct(_) {
        <button
          type="button"
          class="ghost"
          on.click={(@is_earlier, @taken) = (not @is_earlier, calendar.moment_of(state.now))}
        >
          if @is_earlier { "Just now" } else { "Earlier…" }
        </button>
      }
      children()
    </div>
    if @problem != "" { <p class="problem" role="alert">{@problem}</p> }
  </form>
}

view AlsoFor(lots: [Lot], edit ticked: List<Id>) {
  <fieldset id="also-for">
    <legend>"Also for"</legend>
    for lot in lots {
      <label>
        <input
          type="checkbox"
          checked={@ticked.has(lot.id)}
          on.change={
            if checked { @ticked.push(lot.id) } else { @ticked.retain(id => id != lot.id) }
          }
        />
        <span>{lot.name}</span>
      </label>
    }
  </fieldset>
}

fn logged_at(at: Minute) -> Reading? {
  soak = try state.batch.soak
  soak.readings.all[try soak.readings.position(at)]
}

fn asks_to_replace(logged: Reading) -> Bool {
  elsewhere =
    state.sharing(logged).map(names => " It's shared with {names}, and will be replaced there too.")
  await dialog.confirm(
    "Replace the reading of {logged.celsius} °C?",
    detail: "It's logged for the same minute, {calendar.date_and_time(logged.at)}.{elsewhere else ""}",
    accept: "Replace it",
  )
}
