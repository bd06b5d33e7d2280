// What directors do to other people's accounts. They can also demote or disable each other. Nobody
// can change their own, so a director is always left.
//
// Nothing here sets a password or an address, since whoever can do that can sign in as anyone, and
// read what's private to them. People choose their own passwords, by a link that's mailed to them.
import server/backend { After, Staff, Tx }
import server/members
import server/password_reset
import ./account
import ./account { UserName }
import ./account_mail
import ./roles
import ./roles { Role }
import ./state { database, State }

// If the role went to whoever joined first, a stranger could take over a new server. If no director
// can sign in, a new ADMIN_EMAIL adds another, who can then disable the old ones.
pub fn add_first_director() {
  members.add_admin_from_env_with(
    "ADMIN_EMAIL",
    "ADMIN_PASSWORD",
    database,
    Role.director.rank(),
    (draft, director) => {
      name = placeholder_name(draft.state, director.id)
      draft.state.names.insert(director.id, name)
    },
  )
}

fn placeholder_name(db: State, user_id: Str) -> UserName {
  var name: UserName = "Director", number = 1
  while account.is_name_taken(db, name, user_id) {
    number += 1
    name = UserName.of("Director {number}") else panic("that's short enough")
  }

  name
}

pub data TeamMember {
  key id: Text,
  name: Text,
  former_names: List<UserName>,  // So that a director can tell whose line in a history it is.
  email: Text,
  role: Role,
  is_invited: Bool,
  is_disabled: Bool,
  may_change: Bool,
}

export query list(staff: Staff) -> List<TeamMember> {
  database.members().list().items.map(member => TeamMember {
    id: member.id,
    name: account.name_of(database.state(), member.id),
    former_names: account.former_names_of(database.state(), member.id),
    email: member.name,
    role: roles.with_rank(member.role),
    is_invited: member.invited,
    is_disabled: member.disabled,
    may_change: member.id != staff.id,
  })
}

// Adds a member, and mails them a link. Until they've used it, inviting them again sends a new one.
// Checking the mail settings needs a port, which a transaction can't use. So this returns `After`,
// and Invitation's `save` is the transaction.
export mutation invite(_: Staff, name: UserName, email: Text, role: Role) -> After<Invitation, ()> {
  account_mail.check_can_send()
  After(Invitation { name, email, role })
}

data Invitation { name: UserName, email: Text, role: Role }

Invitation is backend.Change {
  fn save(self, staff: Staff, edit db: State, edit tx: Tx) {
    member = password_reset.invite(edit tx, @email, members.as_staff(staff), database)
    members.set_role(edit tx, member.id, @role.rank(), members.as_staff(staff), database)
    if member.id == tx.user_id { panic("someone who is signed in isn't an invitee") }
    account.check_new_name(db, @name, member.id)
    db.names.put(member.id, @name)
    db.invitations.put(member.id, tx.user_id)
  }
}

export mutation withdraw(staff: Staff, edit db: State, edit tx: Tx, id: Text) {
  end_invitation(staff, edit db, edit tx, id)
}

// Removes someone who hasn't accepted, which ends their link and frees their name and address.
fn end_invitation(staff: Staff, edit db: State, edit tx: Tx, id: Str) {
  members.withdraw_invitation(edit tx, id, members.as_staff(staff), database)
  if id == tx.user_id { panic("someone who is signed in isn't an invitee") }
  db.names.remove(id)
  db.invitations.remove(id)
}

// Returns how many there were.
fn end_invitations_from(staff: Staff, edit db: State, edit tx: Tx, sender_id: Str) -> Int {
  theirs = db.invitations.all().to_list().filter(((_, sent_by)) => sent_by == sender_id)
  for (id, _) in theirs { end_invitation(staff, edit db, edit tx, id) }
  theirs.size
}

// Returns how many invitations this ended.
export mutation set_role(staff: Staff, edit db: State, edit tx: Tx, id: Text, role: Role) -> Int {
  members.set_role(edit tx, id, role.rank(), members.as_staff(staff), database)
  if role is :director { 0 } else { end_invitations_from(staff, edit db, edit tx, id) }
}

// For someone who has left. They're signed out and can't sign in, and their inquiries stay. Returns
// how many invitations this ended.
export mutation set_disabled(
  staff: Staff,
  edit db: State,
  edit tx: Tx,
  id: Text,
  is_disabled: Bool,
) -> Int {
  if is_disabled {
    members.disable(edit tx, id, members.as_staff(staff), database)
    end_invitations_from(staff, edit db, edit tx, id)
  } else {
    members.enable(edit tx, id, members.as_staff(staff), database)
    0
  }
}
