// Renaming an inquiry, closing or reopening it, and handing it to another planner.
import calls { Edit, Seen }
import server/backend { Staff, Tx, User }
import server/members { Member }
import ./access { Action }
import ./account
import ./events { Event }
import ./inquiry { Inquiry, Note, Status, Title }
import ./names { check_legible }
import ./state { database, is_up_to_date, State }

export mutation retitle(
  user: User,
  edit db: State,
  edit tx: Tx,
  id: Text,
  change: Edit<Title>,
) -> Title {
  saved = access.inquiry_to(db, user, id, :revise)
  title = change.over(saved.title)
  if title != saved.title {
    check_legible(title)
    db.save(edit tx, id, Inquiry { ..saved, title }, :retitled(title))
  }

  title
}

// All that a decision to close or reopen an inquiry rests on.
pub data Filing { id: Text, status: Status, version: Int, planner_id: Text, status_changes: Int }

pub fn filing_of(db: State, id: Str, saved: Inquiry) -> Filing {
  Filing {
    id,
    status: saved.status,
    version: saved.versions.size,
    planner_id: saved.planner_id,
    status_changes: db.status_changes(id),
  }
}

// `unbook` reopens a booking, and `reopen` a closed inquiry. Each has an export of its own, so that
// the access test can tell that only a director reaches `unbook`.
table StatusChange | action: Action | status: Status | event: Event {
  close            | :close         | :closed        | :closed
  reopen           | :reopen        | :open          | :reopened
  unbook           | :unbook        | :open          | :unbooked
}

const missed_a_change = "That wasn't saved, because this inquiry has been booked, closed or reopened since you began. Cancel, and look at its history."

fn change_status(
  user: User,
  edit db: State,
  edit tx: Tx,
  seen: Seen<Filing>,
  change: StatusChange,
  note: Note,
) {
  id = seen.value.id
  saved = access.inquiry_to(db, user, id, change.action)
  current = filing_of(db, id, saved)
  has_missed_one = seen.value.status_changes != current.status_changes
  seen.check_unchanged(current, message: if has_missed_one { missed_a_change } else { none })
  db.save(edit tx, id, Inquiry { ..saved, status: change.status }, change.event, note)
}

export mutation close(
  user: User,
  edit db: State,
  edit tx: Tx,
  seen: Seen<Filing>,
  note: Note = "",
) {
  claim if succeeds {
    is_up_to_date(old db, seen.value.id, seen.value.status_changes)
  }

  change_status(user, edit db, edit tx, seen, :close, note)
}

export mutation reopen(
  user: User,
  edit db: State,
  edit tx: Tx,
  seen: Seen<Filing>,
  note: Note = "",
) {
  claim if succeeds {
    is_up_to_date(old db, seen.value.id, seen.value.status_changes)
  }

  change_status(user, edit db, edit tx, seen, :reopen, note)
}

export mutation unbook(
  user: User,
  edit db: State,
  edit tx: Tx,
  seen: Seen<Filing>,
  note: Note = "",
) {
  claim if succeeds {
    is_up_to_date(old db, seen.value.id, seen.value.status_changes)
  }

  change_status(user, edit db, edit tx, seen, :unbook, note)
}

// All that a handover rests on. It can't undo a reopening, so it needn't have seen one.
pub data Handover { id: Text, status: Status, version: Int, planner_id: Text }

pub fn handover_of(id: Str, saved: Inquiry) -> Handover {
  Handover { id, status: saved.status, version: saved.versions.size, planner_id: saved.planner_id }
}

pub data Colleague { key id: Text, name: Text }

// Everyone who could be handed an inquiry.
export query colleagues(_: Staff) -> List<Colleague> {
  database.members()
    .list().items
    .filter(can_sign_in)
    .map(member => Colleague { id: member.id, name: account.name_of(database.state(), member.id) })
}

fn can_sign_in(member: Member) -> Bool { not member.invited and not member.disabled }

export mutation hand_over(
  user: User,
  edit db: State,
  edit tx: Tx,
  seen: Seen<Handover>,
  planner_id: Text,
  note: Note = "",
) {
  id = seen.value.id
  saved = access.inquiry_to(db, user, id, :hand_over)
  seen.check_unchanged(handover_of(id, saved))
  if planner_id == saved.planner_id { fail calls.invalid("They're already its planner.") }
  if not (tx.members.get(planner_id) is some(member) and can_sign_in(member)) {
    fail calls.invalid("They can't sign in, so they can't take this inquiry.")
  }

  event = Event.handed_to(planner_id, account.name_of(db, planner_id))
  db.save(edit tx, id, Inquiry { ..saved, planner_id }, event, note)
}
