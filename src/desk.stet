// What's waiting for one user: people to ask, and for a director, bookings to confirm.
import time
import server/backend { Now, User }
import ./access
import ./details { Details, details_of }
import ./inquiry { Inquiry }
import ./readiness { stage }
import ./state { State }

// The user's open inquiries that are waiting for them, and not for the director.
export query to_ask(user: User, now: Now, db: State) -> List<Details> {
  waiting =
    access.own_open_inquiries(db, user).filter(((_, saved)) => stage(saved, now) is not :ready)
  soonest_first(db, user, now, waiting)
}

// This is empty for a planner.
export query to_confirm(user: User, now: Now, db: State) -> List<Details> {
  soonest_first(db, user, now, ready_for(db, user, now))
}

// The numbers beside those two screens' links.
pub data Counts { to_ask: Int, to_confirm: Int }

export query counts(user: User, now: Now, db: State) -> Counts {
  asking = access.own_open_inquiries(db, user).filter(((_, saved)) => stage(saved, now) is :asking)
  Counts {
    to_ask: asking.sum(((_, saved)) => saved.left_to_ask().size),
    to_confirm: ready_for(db, user, now).size,
  }
}

fn ready_for(db: State, user: User, now: Moment) -> List<(Text, Inquiry)> {
  access.confirmable_by(db, user).filter(((_, saved)) => stage(saved, now) is :ready)
}

// Those that have no date yet come last.
fn soonest_first(db: State, user: User, now: Moment, found: [(Text, Inquiry)]) -> List<Details> {
  in_order = found.sorted_by(((_, saved)) => {
    (saved.versions.is_empty(), saved.current_terms()?.date else time.date(now))
  })

  in_order.map(((id, saved)) => details_of(db, user, now, id, saved))
}
