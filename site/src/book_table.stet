// Every inquiry, to sort, search and filter.
import locale
import extra/data_table { DataTable, FilterOption, Query }
import ../../src/book { BookRow }
import ../../src/readiness { Stage }
import ./showing { money, stage_label, StageBadge }

pub view BookTable(rows: List<BookRow>, query: Query, on.query: Query) {
  live stages =
    Stage.all.map(stage => FilterOption { value: stage.name, label: stage_label(stage) })
  live columns = [
    data_table.column("title", "Couple", cell_class: "wrap", also_shows: ["people"]),
    data_table.column("stage", "Stage", options: @stages, cell_class: "card-top"),
    data_table.column("to_ask", "Yeses"),
    data_table.column("date", "Date"),
    data_table.column("venue", "Venue", cell_class: "wrap"),
    data_table.column("guests", "Guests"),
    data_table.column("price", "Price"),
    data_table.column("planner", "Planner", filter: true),
  ]
  live table = data_table.table(
    rows,
    row => row.id,
    @columns,
    query,
    default_sort: "stage,date",
    on.query: on.query(value),
  )

  <DataTable table={@table} label="Inquiries">
    view cell(row, field) {
      match field {
        "title" => <a class="row-link couple" href="/inquiries/{row.id}">{row.title}</a>
        "stage" => <StageCell row={row}/>
        "to_ask" => if row.version > 0 { <Tally row={row}/> }
        "date" => if row.date is some(day) { "{locale.date(day)}" }
        "price" => if row.price is some(price) { "{money(price)}" }
        else => "{@table.cell_text(row, field)}"
      }
    }
  </DataTable>
}

view StageCell(row: BookRow) {
  <span class="stage">
    <StageBadge stage={row.stage}/>
    if row.has_standing_no { <span class="badge danger flag">"A no stands"</span> }
    if row.has_overdue_reply { <span class="badge danger flag">"Reply overdue"</span> }
  </span>
}

// A dot for each decision maker, which is filled if their yes stands.
view Tally(row: BookRow) {
  live everyone = row.agreed + row.to_ask

  <span class="tally">
    <span class="dots" aria-hidden="true">
      for place in 0..@everyone { <i class.filled={place < row.agreed}></i> }
    </span>
    "{row.agreed} of {@everyone}"
  </span>
}
