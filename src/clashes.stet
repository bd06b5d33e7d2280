// The cautions about other bookings of the same venue on the same day.
import server/backend { User }
import ./access
import ./inquiry { Inquiry }
import ./names { is_same_venue }
import ./state { State }

pub fn cautions(db: State, user: User, id: Str, saved: Inquiry) -> List<Text> {
  ours = saved.current_terms() else return []
  access.booked_on(db, user, ours.date).filter_map(((other_id, other)) => {
    theirs = try other.current_terms()
    is_clash = other_id != id and is_same_venue(theirs.venue, ours.venue)
    if is_clash {
      "{theirs.venue} is also booked on that day, for {other.title}."
    } else {
      none
    }
  })
}
