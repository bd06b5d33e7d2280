// What's waiting for one user: people to ask, and for a director, bookings to confirm.
import time
import server/backend { Now, Request, User }
import ./access
import ./account
import ./details { Details, details_of }
import ./inquiry { Inquiry }
import ./readiness { stage }
import ./state { database, State }

// The open inquiries that the user looks after, apart from those that are ready to confirm. Those
// that are waiting for replies come last.
export query to_ask(request: Request, user: User, now: Now) -> List<Details> {
  disabled_ids = account.disabled_ids()
  database.read(request, db => {
    unready = access.looked_after_by(db, disabled_ids, user)
      .filter(((_, saved)) => stage(saved, now) is not :ready)
    var shown = soonest_first(db, disabled_ids, user, now, unready)
    shown.sort_by(it => it.awaits_only_replies)
    shown
  })
}

// This is empty for a planner.
export query to_confirm(request: Request, user: User, now: Now) -> List<Details> {
  disabled_ids = account.disabled_ids()
  database.read(request, db => soonest_first(db, disabled_ids, user, now, ready_for(db, user, now)))
}

// The numbers beside those two screens' links.
pub data Counts { to_ask_now: Int, to_confirm: Int }

export query counts(request: Request, user: User, now: Now) -> Counts {
  disabled_ids = account.disabled_ids()
  database.read(request, db => {
    asking = access.looked_after_by(db, disabled_ids, user)
      .filter(((_, saved)) => stage(saved, now) is :asking)
    Counts {
      to_ask_now: asking.sum(((_, saved)) => saved.headcount(now).to_ask_now),
      to_confirm: ready_for(db, user, now).size,
    }
  })
}

fn ready_for(db: State, user: User, now: Moment) -> List<(Text, Inquiry)> {
  access.confirmable_by(db, user).filter(((_, saved)) => stage(saved, now) is :ready)
}

// Those that have no date yet come last.
fn soonest_first(
  db: State,
  disabled_ids: [Text],
  user: User,
  now: Moment,
  found: [(Text, Inquiry)],
) -> List<Details> {
  in_order = found.sorted_by(((_, saved)) => {
    (saved.versions.is_empty(), saved.current_terms()?.date else time.date(now))
  })

  in_order.map(((id, saved)) => details_of(db, disabled_ids, user, now, id, saved))
}
