// The inquiry book, which lists every inquiry.
import fields
import time
import server/backend { Now, Tx, User }
import ../share/terms { Money }
import ./access
import ./account
import ./agreement { Say }
import ./deciders { name_clash, trimmed }
import ./inquiry { Decider, has_passed, Inquiry, Name, Title }
import ./names { check_legible, is_same_name }
import ./readiness { Stage }
import ./state { State }

// The terms are the current version's.
pub data BookRow {
  id: Text,
  title: Text,
  planner: Text,
  people: Text,  // Their names, for the search.
  stage: Stage,
  version: Int,
  agreed: Int,
  left_to_ask: Int,
  to_ask_now: Int,        // Those of them who aren't waiting.
  has_standing_no: Bool,  // Only an open inquiry has these two marks.
  has_overdue_reply: Bool,
  date: time.Date?,
  is_past: Bool,
  venue: Text?,
  guests: Int?,
  price: Money?,
}

// The book's address names a column by its field, so links that are sorted by this one say
// "to_ask".
pub BookRow is fields.Fields { left_to_ask as "to_ask" }

export query list(user: User, now: Now, db: State) -> List<BookRow> {
  access.all_inquiries(db, user).map(((id, saved)) => row_for(db, id, saved, now))
}

fn row_for(db: State, id: Str, saved: Inquiry, now: Moment) -> BookRow {
  current = saved.current_terms()
  count = saved.headcount(now)
  BookRow {
    id,
    title: saved.title,
    planner: account.name_of(db, saved.planner_id),
    people: saved.deciders.map(person => Text(person.name)).join(", "),
    stage: readiness.stage(saved, now),
    version: saved.versions.size,
    agreed: count.agreed,
    left_to_ask: count.waiting + count.to_ask_now,
    to_ask_now: count.to_ask_now,
    has_standing_no: saved.status is :open and saved.has_standing_no(),
    has_overdue_reply: saved.status is :open and count.overdue > 0,
    date: current?.date,
    is_past: saved.is_past(now),
    venue: current?.venue,
    guests: current?.guests,
    price: current?.price,
  }
}

// Returns the new inquiry's id.
export mutation start(user: User, edit db: State, edit tx: Tx, first: Name, second: Name) -> Text {
  check_legible(first, field: "first")
  check_legible(second, field: "second")
  if is_same_name(first, second) { fail name_clash("second") }
  (one, other) = (partner(tx.new_id(), first), partner(tx.new_id(), second))
  title = Title.of("{one.name} & {other.name}") else panic("two names fit in a title")

  id = tx.new_id()
  db.inquiries.insert(id, Inquiry { title, planner_id: user.id, deciders: [one, other] })
  db.record(edit tx, id, :started)
  id
}

fn partner(id: Str, name: Name) -> Decider {
  say = Say { topics: [:date, :venue, :guests, :price] }
  Decider { id, name: trimmed(name), relation: "Partner", say }
}
