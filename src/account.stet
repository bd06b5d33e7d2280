// Signing in, and a user's own account.
import calls { Edit }
import server/backend { Password, Session, User }
import ./inquiry
import ./names { check_legible, is_same_name }
import ./roles
import ./state { database, State }

pub type UserName = inquiry.Name

pub fn name_of(db: State, user_id: Str) -> UserName { db.names.get(user_id) else "Someone" }

// Gives the oldest first.
pub fn former_names_of(db: State, user_id: Str) -> List<UserName> {
  db.former_names.get(user_id) else List<UserName>()
}

// This stands in where the first release saved no name, so that renaming leaves those lines alone
// too.
pub fn earliest_name_of(db: State, user_id: Str) -> UserName {
  former_names_of(db, user_id).first() else name_of(db, user_id)
}

// Accounts aren't part of State, so a query that needs this doesn't take `db`.
pub fn disabled_ids() -> List<Text> {
  database.members().list().items.filter(member => member.disabled).map(member => member.id)
}

// A name stays taken once its owner has changed it, since their old lines in the history have it.
pub fn is_name_taken(db: State, name: Str, user_id: Str) -> Bool {
  is_in_use =
    db.names.all().to_list().any(((id, theirs)) => id != user_id and is_same_name(theirs, name))
  is_in_use or db.former_names.all().to_list().any(((id, former)) => {
    id != user_id and former.any(theirs => is_same_name(theirs, name))
  })
}

pub fn check_new_name(db: State, name: Str, user_id: Str) {
  check_legible(name)
  if is_name_taken(db, name, user_id) {
    fail calls.invalid("A colleague has that name, or used to. Add a surname to tell them apart.")
  }
}

export query my_name(user: User, db: State) -> UserName { name_of(db, user.id) }

export query is_director(user: User) -> Bool { roles.is_director(user.role) }

export mutation rename(user: User, edit db: State, change: Edit<UserName>) -> UserName {
  current = name_of(db, user.id)
  name = change.over(current)
  if name == current { return name }
  check_new_name(db, name, user.id)

  var former = former_names_of(db, user.id)
  if not former.has(current) { former.push(current) }
  db.former_names.put(user.id, former)
  db.names.put(user.id, name)
  name
}

// Every account can read the book, so a director has to invite each of them. No screen calls this.
export mutation join(name: UserName, email: Text, password: Password, code: Text?) by anyone {
  _ = (name, email, password, code)  // A call that has these would otherwise be refused as garbled.
  fail calls.forbidden("You need an invitation to join.")
}

export mutation sign_in(edit session: Session, email: Text, password: Password) by anyone {
  safe to repeat

  backend.sign_in(edit session, email, password, database)
}

export mutation change_password(
  edit session: Session,
  user: User,
  old_password: Password,
  new_password: Password,
) {
  backend.change_password(edit session, user, old_password, new_password, database, (_, _) => {})
}
