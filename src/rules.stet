// The rules that every change to the tables has to pass, by subject. `State.rules` runs them all,
// and if one is broken, nothing is saved. Each `proved require` has `stet prove` show that no
// mutation can break that rule. src/state.tests breaks each of them on purpose.
import server/members
import server/saved_state { Tx }
import ./account
import ./changes
import ./events { Event, Signature }
import ./inquiry { Inquiry }
import ./names { reads_as_typed }
import ./roles
import ./state { State }

// The rules' messages give these numbers too.
const most_former_names = 100
const most_lines_each = 1_000

pub fn about_names(before: State, after: State, edit tx: Tx) {
  is_director = roles.is_director(tx.role)
  only_own_name =
    after.names.all_changes(before.names, (member_id, _, _) => member_id == tx.user_id)
  kept_names =
    tx.keeps_rule("only a director can set someone else's name", only_own_name or is_director)
  proved require kept_names

  is_remembered = after.names.all_changes(before.names, (member_id, old_row, _) => {
    given_up = old_row else return true
    member_id != tx.user_id or after.former_names.get(member_id)?.has(given_up) == true
  })

  none_is_forgotten = after.former_names.all_changes(before.former_names, (_, old_row, new_row) => {
    was = old_row else return true
    new_row is some(now) and was.size <= now.size and now[..was.size] == was[..]
  })

  kept_former =
    tx.keeps_rule("a name that someone gives up is remembered", is_remembered and none_is_forgotten)
  proved require kept_former

  // Each new name is compared with all of these, while other changes wait.
  has_few_names = after.former_names.all_changes(before.former_names, (_, old_row, new_row) => {
    (new_row?.size else 0) <= max(most_former_names, old_row?.size else 0)
  })

  tx.guard_rule(
    "nobody piles up former names",
    has_few_names,
    message: "You've changed your name 100 times, which is the most that anyone can.",
  )

  is_free = after.names.all_changes(before.names, (member_id, _, new_row) => {
    name = new_row else return true
    not account.is_name_taken(after, name, member_id)
  })

  tx.guard_rule(
    "nobody takes a name that a colleague has or had",
    is_free,
    message: "That name is taken.",
  )

  is_legible = after.names.all_new_values(before.names, name => name, name => reads_as_typed(name))
    and after.inquiries.all_changes(before.inquiries, (_, was, new_row) => {
      now = new_row else return true
      changes.adds_only_legible_names(was, now)
    })

  tx.guard_rule("a new name, title or venue reads as it was typed", is_legible)
}

pub fn about_invitations(before: State, after: State, edit tx: Tx) {
  is_traced = after.invitations.all_changes(before.invitations, (id, _, sender_id) => {
    if sender_id is none { not is_invitee(tx.members, id) } else { sender_id == tx.user_id }
  })

  has_sender = after.names.all_changes(before.names, (id, _, _) => {
    after.invitations.has(id) or not is_invitee(tx.members, id)
  })

  tx.guard_rule("an invitation is on record as its sender's", is_traced and has_sender)

  // A rule isn't told whose account has changed, so this looks at every open invitation.
  senders_direct = after.invitations.all().values().all(sender_id => {
    tx.members.get(sender_id) is some(sender)
      and roles.is_director(sender.role)
      and not sender.disabled
  })

  tx.guard_rule("an invitation lasts only while its sender is a director", senders_direct)
}

pub fn about_revisions(before: State, after: State, edit tx: Tx) {
  starts_fairly = after.inquiries.all_changes(before.inquiries, (_, was, now) => {
    started = now else return false
    was is not none or changes.starts_fairly(started, tx.user_id)
  })

  kept_start = tx.keeps_rule(
    "an inquiry starts open, as its starter's, with no yes, no or ask, and is never deleted",
    starts_fairly,
  )
  proved require kept_start

  only_planner = all_edits(before, after, (was, now) => {
    not changes.is_revised(was, now) or (was.planner_id == tx.user_id and was.status is :open)
  })

  kept_planner = tx.keeps_rule("only its planner revises an inquiry, while it's open", only_planner)
  proved require kept_planner

  versions_stay = all_edits(before, after, changes.keeps_versions)
  kept_versions = tx.keeps_rule("a version is never edited or removed", versions_stay)
  proved require kept_versions
}

pub fn about_asks_and_answers(before: State, after: State, edit tx: Tx) {
  yeses_stay = all_edits(before, after, changes.leaves_yeses_alone)
  kept_yeses = tx.keeps_rule("a revision doesn't move anyone's yes or say", yeses_stay)
  proved require kept_yeses

  yeses_are_logged = all_logged_edits(before, after, changes.accounts_for_yeses)
  kept_logging = tx.keeps_rule("a yes comes or goes only as the history says", yeses_are_logged)
  proved require kept_logging

  noes_are_logged = all_logged_edits(before, after, changes.accounts_for_noes)
  kept_noes =
    tx.keeps_rule("a no comes, is answered or goes only as the history says", noes_are_logged)
  proved require kept_noes

  objectors_stay = all_edits(before, after, changes.keeps_objectors)
  kept_objectors =
    tx.keeps_rule("someone who is taken off leaves their noes behind", objectors_stay)
  proved require kept_objectors

  asks_are_logged = all_logged_edits(before, after, changes.accounts_for_asks)
  kept_asks =
    tx.keeps_rule("an ask comes only as the history says, and ends for good", asks_are_logged)
  proved require kept_asks
}

pub fn about_decision_makers(before: State, after: State, edit tx: Tx) {
  people_are_logged = all_logged_edits(before, after, changes.accounts_for_people)
  kept_people = tx.keeps_rule(
    "someone is renamed, given other topics or taken off only as the history says",
    people_are_logged,
  )
  proved require kept_people

  past_stays = all_edits(before, after, changes.keeps_past_topics)
  kept_past =
    tx.keeps_rule("what someone had a say in at each version is never rewritten", past_stays)
  proved require kept_past

  // The first release compared names less strictly, so a clash that it saved is let be.
  no_new_twins = after.inquiries.all_changes(before.inquiries, (_, old_row, new_row) => {
    now = new_row else return true
    changes.tells_people_apart(now)
      or (old_row is some(was) and not changes.tells_people_apart(was))
  })

  tx.guard_rule("no two people on an inquiry share an id or a name", no_new_twins)
}

pub fn about_booking_and_filing(before: State, after: State, edit tx: Tx) {
  is_in_time = after.inquiries.all_changes(before.inquiries, (_, was, new_row) => {
    now = new_row else return true
    not changes.takes_a_past_date(was, now, tx.now)
  })

  kept_dates = tx.keeps_rule("a date that has passed isn't proposed or confirmed", is_in_time)
  proved require kept_dates

  is_director = roles.is_director(tx.role)
  only_director =
    all_edits(before, after, (was, now) => is_director or not changes.needs_director(was, now))
  kept_director = tx.keeps_rule("only a director confirms, unbooks or hands over", only_director)
  proved require kept_director

  no_colleague = all_edits(before, after, (was, now) => {
    was.status == now.status or was.planner_id == tx.user_id or is_director
  })

  kept_closing = tx.keeps_rule("only its planner or a director closes or reopens it", no_colleague)
  proved require kept_closing

  status_is_logged = all_logged_edits(before, after, changes.accounts_for_status)
  kept_status = tx.keeps_rule(
    "an inquiry is booked, closed or reopened only as the history says",
    status_is_logged,
  )
  proved require kept_status
}

pub fn about_history(before: State, after: State, edit tx: Tx) {
  is_director = roles.is_director(tx.role)
  signature = Signature { name: before.names.get(tx.user_id) else "Someone", is_director }
  is_honest = after.history.all_old_rows(before.history, _ => false)
    and after.history.all_new_values(before.history, entry => entry.by_id, id => id == tx.user_id)
    and after.history.all_new_values(
      before.history,
      entry => entry.signature,
      it => it == signature,
    )
    and after.history.all_new_values(before.history, entry => entry.at, at => at == tx.now)
  kept_history = tx.keeps_rule("the history is signed and dated, and never rewritten", is_honest)
  proved require kept_history

  // A screen loads the whole history, which can never shrink. Each version and each person adds a
  // line, so this bounds those too. It's per author, so that nobody can use up another's room.
  has_room = after.history.all_changes(before.history, (key, _, _) => {
    after.history.count_under(key.0) <= most_lines_each
      or lines_by(after, key.0, tx.user_id) <= most_lines_each
  })

  tx.guard_rule(
    "nobody floods an inquiry's history",
    has_room,
    message: "You've added 1,000 lines to this inquiry's history, which is the most that one person can.",
  )
}

pub fn about_contacts(before: State, after: State, edit tx: Tx) {
  is_director = roles.is_director(tx.role)
  only_own_contacts = after.contacts.all_changes(before.contacts, (key, _, _) => {
    is_director or before.inquiries.get(key.0)?.planner_id == tx.user_id
  })

  kept_contacts =
    tx.keeps_rule("only its planner or a director changes contact details", only_own_contacts)
  proved require kept_contacts

  no_contact_left = after.inquiries.all_changes(before.inquiries, (id, old_row, new_row) => {
    (some(was), some(now)) = (old_row, new_row) else return true
    changes.taken_off(was, now).all(person_id => not after.contacts.has((id, person_id)))
  })

  kept_erasing =
    tx.keeps_rule("someone who is taken off leaves no contact details", no_contact_left)
  proved require kept_erasing
}

// Tests each inquiry that was there before the change, and is different after it.
fn all_edits(before: State, after: State, rule: fn(Inquiry, Inquiry) -> Bool) -> Bool {
  after.inquiries.all_changes(before.inquiries, (_, old_row, new_row) => {
    (some(was), some(now)) = (old_row, new_row) else return true
    rule(was, now)
  })
}

// The same, for a rule that asks which events the change added to that inquiry's history.
fn all_logged_edits(
  before: State,
  after: State,
  rule: fn(Inquiry, Inquiry, fn(Event) -> Bool) -> Bool,
) -> Bool {
  after.inquiries.all_changes(before.inquiries, (id, old_row, new_row) => {
    (some(was), some(now)) = (old_row, new_row) else return true
    rule(was, now, event => is_logged(before, after, id, event))
  })
}

// Whether this change added the event to that inquiry's history. It reads only the new entries.
pub fn is_logged(before: State, after: State, id: Str, event: Event) -> Bool {
  not after.history.all_changes(before.history, (key, _, entry) => {
    key.0 != id or entry?.event != event
  })
}

fn is_invitee(team: members.Members, id: Str) -> Bool { team.get(id)?.invited == true }

fn lines_by(db: State, id: Str, user_id: Str) -> Int {
  var count = 0
  for row in db.history.all().under(id) {
    if row.value().by_id == user_id { count += 1 }
  }

  count
}
