// Marking a batch as sown, and the table of those that are.
import fields
import icons { Icon }
import extra/data_table
import extra/data_table/pagination
import ../calendar
import ../rules/batch_id { Id }
import ../rules/shed { Sown }
import ../rules/units { Degrees, in_degree_days }
import ../state
import ./batches { DeleteButton }

pub view Sowing() {
  <section id="sowing" class="panel">
    <header>
      <p class="hint">"Once it's in the ground, move it to Past batches."</p>
      // The second click of a double one would land on the next batch's button.
      <button id="mark-sown" on.click={if event.click_count <= 1 { state.mark_sown() }}>
        "I've sown it"
      </button>
    </header>
  </section>
}

pub data Row { id: Id, name: Text, started: Text, warmth: Degrees, count: Text, sown: Text }
pub Row is fields.Fields

fn row_for(sown: Sown) -> Row {
  batch = sown.lot.batch
  Row {
    id: sown.lot.id,
    name: sown.lot.name,
    started: batch.soak.map(soak => calendar.date_year_and_time(soak.start())) else "–",
    warmth: in_degree_days(batch.warmth(sown.at)),
    count: batch.latest_sample().map(sample => "{sample.percent()}%") else "No count",
    sown: calendar.date_year_and_time(sown.at),
  }
}

pub view PastBatches() {
  var query = data_table.Query { page_size: 10 }

  live rows = state.shed.past.map(row_for)
  live columns = [
    data_table.column("name", "Batch", sortable: false, cell_class: "wrap"),
    data_table.column("started", "Started", sortable: false, cell_class: "wrap"),
    data_table.column("warmth", "Degree-days", sortable: false),
    data_table.column("count", "Sprouted", sortable: false),
    data_table.column("sown", "Sown", sortable: false, cell_class: "wrap"),
    data_table.actions_column("Reopen or delete", width: 160),
  ]
  live table =
    data_table.table(@rows, row => "{row.id}", @columns, @query, on.query: @query = value)

  <section id="past" class="panel" tabindex="-1">
    <h2><Icon name={icons.wheat}/>"Past batches"</h2>
    <data_table.Table table={@table} label="Past batches">
      view cell(row, field) {
        match field {
          "name" => <strong>{row.name}</strong>
          "started" => "{row.started}"
          "warmth" => "{row.warmth}"
          "count" => "{row.count}"
          "sown" => "{row.sown}"
          else => <div class="buttons">
            <button
              aria-label="Reopen {row.name}"
              on.click={if event.click_count <= 1 { state.reopen(row.id) }}
            >
              "Reopen"
            </button>
            <DeleteButton id={row.id} name={row.name}/>
          </div>
        }
      }
    </data_table.Table>
    if @table.page_count > 1 {
      <pagination.Pagination
        page={@table.page_number}
        page_count={@table.page_count}
        on.change={@query.page = value}
      />
    }
  </section>
}
