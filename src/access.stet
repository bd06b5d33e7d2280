// Who may see and do what. Queries and mutations get their rows from these functions, and don't
// test the user themselves.
import server/backend { User }
import ./inquiry { Inquiry }
import ./state { State }

// Everyone at the agency reads the whole book, which comes newest first.
pub fn all_inquiries(db: State, _user: User) -> List<(Text, Inquiry)> {
  db.inquiries.all().reversed().to_list()
}
