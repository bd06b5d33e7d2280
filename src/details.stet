// One inquiry, as its screen shows it.
import server/backend { User }
import ./access
import ./account
import ./state { State }

pub data Details { id: Text, title: Text, planner: Text }

export query get(user: User, db: State, id: Text) -> Details {
  saved = access.inquiry(db, user, id)
  Details { id, title: saved.title, planner: account.name_of(db, saved.planner_id) }
}
