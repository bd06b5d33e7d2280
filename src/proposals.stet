// Proposing a wedding, and revising the proposal.
import calls { Edit }
import unicode
import server/backend { Tx, User }
import ../share/terms { Terms, Topic, Venue }
import ./access
import ./agreement { Version }
import ./events
import ./inquiry { has_passed, Inquiry, Note }
import ./names { check_legible, reads_as_typed }
import ./state { State }

// Adds a version. `change` starts from the current terms, which are none before the first.
export mutation propose(
  user: User,
  edit db: State,
  edit tx: Tx,
  id: Text,
  change: Edit<Terms?>,
  note: Note = "",
) -> Terms? {
  var saved = access.inquiry_to(db, user, id, :revise)
  current = saved.current_terms()
  typed = change.over(current) else fail calls.invalid("Fill in the proposal first.")
  offered = Terms { ..typed, venue: spelling_of(typed.venue, saved) }
  if offered.venue != current?.venue { check_legible(offered.venue, field: "venue") }
  if has_passed(offered.date, tx.now) {
    fail calls.invalid("That date has already passed.", field: "date")
  }

  changed = if current is some(earlier) { offered.changes_from(earlier) } else { List<Topic>() }
  if current == offered {
    fail calls.invalid("That's the same as version {saved.versions.size}. Change something first.")
  }

  saved.versions.push(Version { terms: offered, note, proposed_at: tx.now })
  event = events.Event.proposed(saved.versions.size, changed)
  db.save(edit tx, id, saved, event, note)
  offered
}

// An ask or a no is about the version that it was begun on, which has to be the current one.
pub fn terms_if_current(saved: Inquiry, version: Int) -> Terms {
  claim succeeds == (version == saved.versions.size and version >= 1)
  claim if succeeds { result == saved.versions[version - 1].terms }

  current = saved.current_terms() else fail calls.invalid("Nothing has been proposed yet.")
  latest = saved.versions.size
  if not 1 <= version <= latest { fail calls.invalid("There's no version {version}.") }
  if version < latest {
    fail calls.invalid("Version {version} has been replaced by version {latest}.")
  }

  current
}

// Versions are compared byte for byte, so a venue that reads as an earlier one is saved as that
// was.
fn spelling_of(typed: Venue, saved: Inquiry) -> Venue {
  if saved.current_terms() is some(current) and current.has_venue(typed) { return current.venue }

  // An old spelling that would now be refused mustn't keep them from going back to that venue.
  earlier =
    saved.versions.last_where(it => it.terms.has_venue(typed) and reads_as_typed(it.terms.venue))
  earlier?.terms.venue else Venue.of(unicode.trim(typed)) else typed
}
