// The table of readings, where any of them can be corrected or removed.
import fields
import icons { Icon }
import extra/data_table
import extra/data_table/pagination
import widgets/dialog
import ../calendar
import ../rules/logbook
import ../rules/readings { Reading }
import ../rules/soak { Soak }
import ../rules/units { Degrees, in_degree_days }
import ../state
import ./reading_form { Purpose, ReadingForm }

pub data Row { taken: Moment, reading: Reading, added: Degrees }
pub Row is fields.Fields

fn row_for(line: logbook.Line) -> Row {
  Row {
    taken: calendar.moment_of(line.reading.at),
    reading: line.reading,
    added: in_degree_days(line.added),
  }
}

pub view ReadingsLog(soak: Soak) {
  var correcting: Reading? = none
  var query = data_table.Query { search: "", filter: "", sort: "", page: 1, page_size: 6 }

  live rows = logbook.lines(soak, state.now).map(row_for)
  live columns = [
    data_table.column("taken", "Taken", cell_class: "wrap"),
    data_table.column("reading.celsius", "°C"),
    data_table.column("added", "Added"),
    data_table.actions_column("Correct", width: 48),
  ]
  live table = data_table.table(
    @rows,
    row => "{row.reading.at}",
    @columns,
    @query,
    default_sort: "-taken",
    on.query: @query = value,
  )

  <section id="log" class="panel" tabindex="-1">
    <h3><Icon name={icons.notebook_pen}/>"Readings"</h3>
    <p class="hint">
      "Each adds degree-days until the next. Correct one, and everything is worked out afresh."
    </p>
    <data_table.Table table={@table} label="Readings" cards={false}>
      view cell(row, field) {
        taken = calendar.date_and_time(row.reading.at)
        match field {
          "taken" => "{taken}"
          "reading.celsius" => <strong>"{row.reading.celsius}"</strong>
          "added" => "+{row.added}"
          else => <button
            class="icon ghost"
            aria-label="Correct {taken}"
            on.click={@correcting = row.reading}
          >
            <Icon name={icons.pencil}/>
          </button>
        }
      }
    </data_table.Table>
    if @table.page_count > 1 {
      <pagination.Pagination
        page={@table.page_number}
        page_count={@table.page_count}
        on.change={@query.page = value}
      />
    }
    if @correcting is some(reading) {
      <Correction
        reading={reading}
        position={soak.readings.position(reading.at)}
        on.close={@correcting = none}
      />
    }
  </section>
}

// `position` is 0 for the reading that starts the soak, and none if another tab has removed it.
view Correction(reading: Reading, position: Size?, on.close) {
  live purpose = Purpose.correct(reading)

  fn remove() {
    state.enter_with_undo(:remove_reading(reading), "Reading removed.", :restore_reading(reading))
    on.close()
  }

  <dialog.Dialog aria-label="Correct a reading" on.close={on.close()}>
    <h2>"Correct a reading"</h2>
    if position == 0 {
      <p>"This one's time is when the seed went in, so changing it moves the start."</p>
    }
    if state.sharing(reading) is some(names) {
      <p>"It's shared with {names}, and will be corrected or removed there too."</p>
    }
    <ReadingForm purpose={@purpose} on.saved={on.close()}>
      <button type="button" on.click={on.close()}>"Cancel"</button>
      if position is some(i) and i > 0 {
        <button type="button" class="ghost danger" on.click={remove()}>"Remove"</button>
      }
    </ReadingForm>
  </dialog.Dialog>
}
