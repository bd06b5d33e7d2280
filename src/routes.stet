// The server's routes.
import server/backend
import server/http
import ./account
import ./account_mail
import ./asks
import ./book
import ./bookings
import ./contacts
import ./deciders
import ./desk
import ./details
import ./filing
import ./history
import ./noes
import ./people
import ./proposals
import ./reset
import ./state { database }
import ./yeses

// To keep one user from filling the server, add `calls_per_tenant` (`stet doc OVERLOAD`).
pub fn config() -> http.Config {
  http.Config {
    logged_params: ["id"],  // The log shows each mutation's id, so it mustn't be a secret.
  }
}

// A file's add_routes serves its queries and mutations.
pub fn add(edit router: backend.Router) {
  account.add_routes(edit router)
  asks.add_routes(edit router)
  book.add_routes(edit router)
  bookings.add_routes(edit router)
  contacts.add_routes(edit router)
  deciders.add_routes(edit router)
  desk.add_routes(edit router)
  details.add_routes(edit router)
  filing.add_routes(edit router)
  history.add_routes(edit router)
  noes.add_routes(edit router)
  people.add_routes(edit router)
  proposals.add_routes(edit router)
  reset.add_routes(edit router)
  yeses.add_routes(edit router)
  backend.add_sign_out(edit router, database)
  router.background(() => account_mail.send_links(database))
}

// Says who sent each request.
pub fn identify(request: backend.Credentials) -> backend.Identity {
  backend.identify(request, database.members())
}
