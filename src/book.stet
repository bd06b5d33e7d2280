// The inquiry book, which lists every inquiry.
import server/backend { Tx, User }
import ./access
import ./account
import ./agreement { Say }
import ./deciders { is_same_name, name_clash, trimmed }
import ./inquiry { Decider, Inquiry, Name, Title }
import ./state { State }

pub data BookRow { key id: Text, title: Text, planner: Text }

export query list(user: User, db: State) -> List<BookRow> {
  access.all_inquiries(db, user).map(((id, saved)) => BookRow {
    id,
    title: saved.title,
    planner: account.name_of(db, saved.planner_id),
  })
}

// Returns the new inquiry's id.
export mutation start(user: User, edit db: State, edit tx: Tx, first: Name, second: Name) -> Text {
  if is_same_name(first, second) { fail name_clash("second") }
  (one, other) = (partner(tx.new_id(), first), partner(tx.new_id(), second))
  title = Title.of("{one.name} & {other.name}") else panic("two names fit in a title")

  id = tx.new_id()
  db.inquiries.insert(id, Inquiry { title, planner_id: user.id, deciders: [one, other] })
  db.record(edit tx, id, :started)
  id
}

fn partner(id: Str, name: Name) -> Decider {
  say = Say { topics: [:date, :venue, :guests, :price] }
  Decider { id, name: trimmed(name), relation: "Partner", say }
}
