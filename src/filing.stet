// Renaming an inquiry, closing or reopening it, and handing it to another planner.
import calls { Edit, Seen }
import server/backend { Staff, Tx, User }
import server/members { Member }
import ./access { Action }
import ./account
import ./events { Event }
import ./inquiry { Inquiry, Note, Status, Title }
import ./names { check_legible }
import ./state { database, State }

// An inquiry as someone saw it, when they decided what to do with it.
pub data Filing { id: Text, status: Status, version: Int, planner_id: Text, status_changes: Int }

pub fn Filing.new(id: Str, saved: Inquiry, status_changes: Int) -> Filing {
  Filing {
    id,
    status: saved.status,
    version: saved.versions.size,
    planner_id: saved.planner_id,
    status_changes,
  }
}

const missed_a_change = "That wasn't saved, because this inquiry has been booked, closed or reopened since you began. Cancel, and look at its history."

fn as_seen(db: State, user: User, seen: Seen<Filing>, action: Action) -> Inquiry {
  Filing { id, status_changes: seen_changes, .. } = seen.value
  saved = access.inquiry_to(db, user, id, action)

  // A handover can't undo a reopening, so it needn't have seen one.
  status_changes = if action is :hand_over { seen_changes } else { db.status_changes(id) }
  message: Str? = if status_changes != seen_changes { missed_a_change } else { none }
  seen.check_unchanged(Filing(id, saved, status_changes), message: message)
  saved
}

// Whether their screen had the inquiry's last booking, closing or reopening.
spec fn is_up_to_date(seen: Filing, db: State) -> Bool {
  seen.status_changes == db.status_changes(seen.id)
}

export mutation retitle(
  user: User,
  edit db: State,
  edit tx: Tx,
  id: Text,
  change: Edit<Title>,
) -> Title {
  saved = access.inquiry_to(db, user, id, :revise)
  title = change.over(saved.title)
  if title != saved.title {
    check_legible(title)
    db.save(edit tx, id, Inquiry { ..saved, title }, :retitled(title))
  }

  title
}

export mutation close(
  user: User,
  edit db: State,
  edit tx: Tx,
  seen: Seen<Filing>,
  note: Note = "",
) {
  claim if succeeds { is_up_to_date(seen.value, old db) }

  saved = as_seen(db, user, seen, :close)
  db.save(edit tx, seen.value.id, Inquiry { ..saved, status: :closed }, :closed, note)
}

export mutation reopen(
  user: User,
  edit db: State,
  edit tx: Tx,
  seen: Seen<Filing>,
  note: Note = "",
) {
  claim if succeeds { is_up_to_date(seen.value, old db) }

  saved = as_seen(db, user, seen, :reopen)
  db.save(edit tx, seen.value.id, Inquiry { ..saved, status: :open }, :reopened, note)
}

// Reopens a booking, so that its planner can revise it.
export mutation unbook(
  user: User,
  edit db: State,
  edit tx: Tx,
  seen: Seen<Filing>,
  note: Note = "",
) {
  claim if succeeds { is_up_to_date(seen.value, old db) }

  saved = as_seen(db, user, seen, :unbook)
  db.save(edit tx, seen.value.id, Inquiry { ..saved, status: :open }, :unbooked, note)
}

pub data Colleague { key id: Text, name: Text }

// Everyone who could be handed an inquiry.
export query colleagues(_: Staff) -> List<Colleague> {
  database.members()
    .list().items
    .filter(can_sign_in)
    .map(member => Colleague { id: member.id, name: account.name_of(database.state(), member.id) })
}

fn can_sign_in(member: Member) -> Bool { not member.invited and not member.disabled }

export mutation hand_over(
  user: User,
  edit db: State,
  edit tx: Tx,
  seen: Seen<Filing>,
  planner_id: Text,
  note: Note = "",
) {
  saved = as_seen(db, user, seen, :hand_over)
  if planner_id == saved.planner_id { fail calls.invalid("They're already its planner.") }
  if not (tx.members.get(planner_id) is some(member) and can_sign_in(member)) {
    fail calls.invalid("They can't sign in, so they can't take this inquiry.")
  }

  event = Event.handed_to(planner_id, account.name_of(db, planner_id))
  db.save(edit tx, seen.value.id, Inquiry { ..saved, planner_id }, event, note)
}
