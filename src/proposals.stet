// Proposing a wedding, and revising the proposal.
import calls { Edit }
import server/backend { Tx, User }
import ../share/terms { Terms, Topic }
import ./access
import ./agreement { Version }
import ./events
import ./inquiry { has_passed, Note }
import ./names { check_legible }
import ./state { State }

// Adds a version. `change` starts from the current terms, which are none before the first.
export mutation propose(
  user: User,
  edit db: State,
  edit tx: Tx,
  id: Text,
  change: Edit<Terms?>,
  note: Note = "",
) -> Terms? {
  var saved = access.inquiry_to(db, user, id, :revise)
  current = saved.current_terms()
  typed = change.over(current) else fail calls.invalid("Fill in the proposal first.")
  offered = typed.replacing(current)
  if offered.venue != current?.venue { check_legible(offered.venue, field: "venue") }
  if has_passed(offered.date, tx.now) {
    fail calls.invalid("That date has already passed.", field: "date")
  }

  changed = if current is some(earlier) { offered.changes_from(earlier) } else { List<Topic>() }
  if current == offered {
    fail calls.invalid("That's the same as version {saved.versions.size}. Change something first.")
  }

  saved.versions.push(Version { terms: offered, note, proposed_at: tx.now })
  event = events.Event.proposed(saved.versions.size, changed)
  db.save(edit tx, id, saved, event, note)
  offered
}
