// Who may see and do what. Queries and mutations get their rows from these functions, and don't
// test the user themselves.
import calls
import server/backend { User }
import ./events { Entry }
import ./inquiry { Inquiry }
import ./state { State }

// Everyone at the agency reads the whole book, which comes newest first.
pub fn all_inquiries(db: State, _user: User) -> List<(Text, Inquiry)> {
  db.inquiries.all().reversed().to_list()
}

pub fn inquiry(db: State, _user: User, id: Str) -> Inquiry {
  db.inquiries.get(id) else fail calls.not_found("There's no such inquiry in the book.")
}

// Gives each entry with its id, newest first.
pub fn history(db: State, user: User, id: Str) -> List<(Text, Entry)> {
  _ = inquiry(db, user, id)
  db.history.all().under(id).reversed().map(row => (row.key().1, row.value()))
}
