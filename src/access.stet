// Who may see and do what. Queries and mutations get their rows from these functions, and don't
// test the user themselves.
import calls
import time
import server/backend { User }
import server/private_rows { Private }
import ./events { Entry }
import ./inquiry { Inquiry, SavedContact, Status }
import ./roles
import ./state { State }

// Everyone at the agency reads the whole book, which comes newest first.
pub fn all_inquiries(db: State, _user: User) -> List<(Text, Inquiry)> {
  db.inquiries.all().reversed().to_list()
}

// The user's open inquiries, and for a director those of each disabled colleague, oldest first.
pub fn looked_after_by(db: State, disabled_ids: [Text], user: User) -> List<(Text, Inquiry)> {
  claim every id: Text {
    if db.inquiries.row(id) is some(row) {
      result.has((id, row))
        == (row.status is :open
          and (row.planner_id == user.id
            or (roles.is_director(user.role) and disabled_ids.has(row.planner_id))))
    }
  }

  var open = open_inquiries_of(db, user.id)
  if not roles.is_director(user.role) { return open }
  open += disabled_ids.filter(id => id != user.id).flat_map(id => open_inquiries_of(db, id))
  open.sort_by(((id, _)) => id[..])
  open
}

fn open_inquiries_of(db: State, planner_id: Str) -> List<(Text, Inquiry)> {
  claim every id: Text {
    if db.inquiries.row(id) is some(row) {
      result.has((id, row)) == (row.status is :open and row.planner_id == planner_id)
    }
  }

  db.inquiries.all_with_key(it => it.open_for, planner_id).to_list()
}

// Every open inquiry is a director's to confirm, once it's ready, and none is a planner's.
pub fn confirmable_by(db: State, user: User) -> List<(Text, Inquiry)> {
  open = db.inquiries.all_by(it => it.open_for).to_list()
  open.filter(((_, saved)) => refusal(user, saved, :confirm) is none)
}

pub fn booked_on(db: State, _user: User, day: time.Date) -> List<(Text, Inquiry)> {
  db.inquiries.all_with_key(it => it.booked_on, day).to_list()
}

pub fn inquiry(db: State, _user: User, id: Str) -> Inquiry {
  db.inquiries.get(id) else fail calls.not_found("There's no such inquiry in the book.")
}

// Gives each entry with its id, newest first.
pub fn history(db: State, user: User, id: Str) -> List<(Text, Entry)> {
  claim if succeeds {
    every found in result { db.history.row((id, found.0)) == found.1 }
  }

  _ = inquiry(db, user, id)
  db.history.all().under(id).reversed().to_list().map(((key, entry)) => (key.1, entry))
}

// Returns none if `user` may not see it, and a blank one if nothing has been entered.
pub fn contact(db: State, user: User, id: Str, person_id: Str) -> SavedContact? {
  claim if result is not none {
    db.inquiries.row(id) is some(row)
      and (row.planner_id == user.id or roles.is_director(user.role))
  }

  // It's what's saved for that person now.
  claim if result is some(found) {
    if db.contacts.row((id, person_id)) is some(row) {
      row == Private(id, found)
    } else {
      found == SavedContact {}
    }
  }

  // The book's search asks this of everyone, and `get` would copy their inquiry each time.
  is_planner = try db.inquiries.read(id, saved => saved.planner_id == user.id)
  if not is_planner and not roles.is_director(user.role) { return none }
  stored = db.contacts.get((id, person_id)) else return SavedContact {}
  stored.read(private_rows.read_as(id))
}

// `revise` covers the proposal, the decision makers, and their asks, yeses and noes.
pub type Action = revise | confirm | unbook | close | reopen | hand_over

// Returns the inquiry if `user` may do `action` to it now. Otherwise the page shows why they can't.
pub fn inquiry_to(db: State, user: User, id: Str, action: Action) -> Inquiry {
  claim succeeds == (db.inquiries.row(id) is some(row) and may(user, row, action))

  saved = inquiry(db, user, id)
  if refusal(user, saved, action) is some(reason) { fail calls.forbidden(reason) }
  saved
}

// The page offers just these.
pub fn allowed(user: User, saved: Inquiry) -> List<Action> {
  Action.all.filter(action => refusal(user, saved, action) is none)
}

fn refusal(user: User, saved: Inquiry, action: Action) -> Str? {
  claim (result is none) == may(user, saved, action)

  is_planner = saved.planner_id == user.id
  if who_refusal(action, is_planner, roles.is_director(user.role)) is some(reason) { return reason }
  when_refusal(action, saved.status)
}

// The table in NOTES.md, by what it allows, where the two below go by what they refuse.
spec fn may(user: User, saved: Inquiry, action: Action) -> Bool {
  (is_planner, is_director) = (saved.planner_id == user.id, roles.is_director(user.role))
  match action {
    :revise => is_planner and saved.status is :open
    :confirm => is_director and saved.status is :open
    :unbook => is_director and saved.status is :booked(_)
    :close => (is_planner or is_director) and saved.status is :open
    :reopen => (is_planner or is_director) and saved.status is :closed
    :hand_over => is_director
  }
}

table who_refusal(action: Action, is_planner: Bool, is_director: Bool) -> Str? {
  :revise           | false | _     => "Only this inquiry's planner can change it."
  :confirm          | _     | false => "Only a director can confirm a booking."
  :unbook           | _     | false => "Only a director can reopen a booking."
  :hand_over        | _     | false => "Only a director can hand an inquiry over."
  :close or :reopen | false | false => "Only its planner or a director can close or reopen an inquiry."
  _                 | _     | _     => none
}

table when_refusal(action: Action, status: Status) -> Str? {
  :hand_over         | _          => none
  :unbook            | :booked(_) => none
  :reopen            | :closed    => none
  :unbook or :reopen | :open      => "This inquiry is already open."
  _                  | :open      => none
  :confirm           | :booked(_) => "This booking has already been confirmed."
  _                  | :booked(_) => "This wedding is booked. A director has to reopen it first."
  _                  | :closed    => "This inquiry is closed. Reopen it first."
}
