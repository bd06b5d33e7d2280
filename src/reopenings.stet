// The caution about a booking that was reopened, which lasts until it's booked again.
import ./events { Entry }
import ./history { author_of }
import ./inquiry { Inquiry }
import ./state { State }

// `entries` is the inquiry's history, newest first.
pub fn cautions(db: State, saved: Inquiry, entries: [(Text, Entry)]) -> List<Text> {
  if saved.status is not :open { return [] }
  (_, latest) = entries.first_where(((_, entry)) => entry.event is :unbooked) else return []
  ending = if latest.note.is_blank() { "." } else { ": “{latest.note}”" }
  ["{author_of(db, latest)} reopened this booking{ending}"]
}
