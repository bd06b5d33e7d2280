// The inquiry book, which lists every inquiry.
import unicode
import server/backend { Tx, User }
import ./access
import ./account
import ./inquiry { Inquiry, Name, Title }
import ./state { State }

pub data BookRow { key id: Text, title: Text, planner: Text }

export query list(user: User, db: State) -> List<BookRow> {
  access.all_inquiries(db, user).map(((id, saved)) => BookRow {
    id,
    title: saved.title,
    planner: account.name_of(db, saved.planner_id),
  })
}

// Returns the new inquiry's id.
export mutation start(user: User, edit db: State, edit tx: Tx, first: Name, second: Name) -> Text {
  id = tx.new_id()
  title = Title.of("{unicode.trim(first)} & {unicode.trim(second)}")
    else panic("two names fit in a title")
  db.inquiries.insert(id, Inquiry { title, planner_id: user.id })
  db.record(edit tx, id, :started)
  id
}
