// Every inquiry, to sort, search and filter.
import locale
import extra/data_table { DataTable, FilterOption, Query }
import ../../src/book { BookRow }
import ../../src/contacts
import ../../src/readiness { Stage }
import ./contact_search { ContactSearch, Match }
import ./showing { money, stage_label, StageBadge }

pub view BookTable(rows: List<BookRow>, query: Query, on.query: Query) {
  live wanted = ContactSearch.read(query.search)
  live listings = Server.contacts.list(@wanted is not none)
  live is_looking = @wanted is not none and @listings is none
  live matches = @wanted?.matches(@listings else []) else Map()

  // A search that matches nobody leaves the rows alone, so the table needn't sort them again.
  live searched = if @matches.is_empty() {
    rows
  } else {
    also_finding(rows, @matches, query.search)
  }

  live stages =
    Stage.all.map(stage => FilterOption { value: stage.name, label: stage_label(stage) })
  live columns = [
    data_table.column("title", "Couple", cell_class: "wrap", also_shows: ["people"]),
    data_table.column("stage", "Stage", options: @stages, cell_class: "card-top"),
    data_table.column("to_ask", "Yeses"),  // This is BookRow's left_to_ask.
    data_table.column("date", "Date"),
    data_table.column("venue", "Venue", cell_class: "wrap"),
    data_table.column("guests", "Guests"),
    data_table.column("price", "Price"),
    data_table.column("planner", "Planner", filter: true),
  ]
  live table = data_table.table(
    @searched,
    row => row.id,
    @columns,
    query,
    default_sort: "stage,date",
    is_loading: @is_looking,  // Or it would leave a later page before that page's rows are found.
    on.query: on.query(value),
  )

  <DataTable table={@table} label="Inquiries">
    view cell(row, field) {
      match field {
        "title" => <CoupleCell row={row} matches={@matches.get(row.id) else []}/>
        "stage" => <StageCell row={row}/>
        "to_ask" => if row.version > 0 { <Tally row={row}/> }
        "date" => if row.date is some(day) { "{locale.date(day)}" }
        "price" => if row.price is some(price) { "{money(price)}" }
        else => "{@table.cell_text(row, field)}"
      }
    }
  </DataTable>

  // Until they've come, the table's "No results" isn't the whole answer.
  if @is_looking {
    <p class="muted" role="status">"Still looking through phones and emails…"</p>
  }
}

// The table lists a row that has each word of the search, so a row with a match is given them all.
fn also_finding(rows: [BookRow], matches: Map<Text, List<Match>>, search: Str) -> List<BookRow> {
  // No row is lost, moved or repeated, and each keeps all that a search could find it by.
  claim result.size == rows.size and every at in 0..rows.size {
    result[at] == BookRow { ..rows[at], people: result[at].people }
      and result[at].people.starts_with(rows[at].people)
      and (matches.has(rows[at].id) or result[at] == rows[at])
  }

  rows.map(row => {
    if matches.has(row.id) { BookRow { ..row, people: "{row.people} {search}" } } else { row }
  })
}

view CoupleCell(row: BookRow, matches: List<Match>) {
  <a class="row-link couple" href="/inquiries/{row.id}">{row.title}</a>
  for i, found in matches key i {
    // Without bdi, a name in Hebrew or Arabic would reverse the number's groups.
    <small class="match muted"><bdi>{found.name}</bdi>": {found.detail}"</small>
  }
}

view StageCell(row: BookRow) {
  <span class="stage">
    <StageBadge stage={row.stage}/>
    if row.has_standing_no { <span class="badge danger flag">"A no stands"</span> }
    if row.has_overdue_reply { <span class="badge danger flag">"Reply overdue"</span> }
  </span>
}

// A dot for each decision maker, which is filled if their yes stands.
view Tally(row: BookRow) {
  live everyone = row.agreed + row.left_to_ask

  <span class="tally">
    <span class="dots" aria-hidden="true">
      for place in 0..@everyone { <i class.filled={place < row.agreed}></i> }
    </span>
    "{row.agreed} of {@everyone}"
  </span>
}
