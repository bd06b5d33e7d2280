// What the server saves, and the rules that it follows. Rows are held in memory, and each change is
// synced to a log on disk before the reply is sent.
import time
import server/members
import server/private_rows { Private }
import server/saved_state
import server/store
import ./account
import ./changes
import ./events { Entry, Event, Signature }
import ./inquiry { Inquiry, Name, Note, SavedContact }
import ./names { reads_as_typed }
import ./roles
import ./roles { Role }

pub data InquiryIndexes { open_for: store.Index<Text>, booked_on: store.Index<time.Date> }

pub InquiryIndexes is store.Indexes<Text, Inquiry> {
  fn add_keys(edit self, _id: Text, saved: Inquiry) {
    if saved.status is :open { @open_for.add(saved.planner_id) }
    if saved.status is :booked(_) and saved.current_terms() is some(booked) {
      @booked_on.add(booked.date)
    }
  }
}

pub data HistoryIndexes { status_changes: store.Index<Text> }

pub HistoryIndexes is store.Indexes<(Text, Text), Entry> {
  fn add_keys(edit self, key: (Text, Text), entry: Entry) {
    if entry.event is :confirmed(_) | :unbooked | :closed | :reopened { @status_changes.add(key.0) }
  }
}

pub type State {
  // By user id. Show these to others, and not email addresses.
  pub names: store.Table<Text, Name> = store.Table(),
  // By user id, oldest first.
  pub former_names: store.Table<Text, List<Name>> = store.Table(),
  // The id of whoever last sent each invitation, by its invitee's id, until it's accepted or ended.
  // One from before this table was added has no row.
  pub invitations: store.Table<Text, Text> = store.Table(),
  // by id
  pub inquiries: store.Table<Text, Inquiry, store.InMemory, InquiryIndexes> = store.Table(),
  // by inquiry, and then in order
  pub history: store.Table<(Text, Text), Entry, store.InMemory, HistoryIndexes> = store.Table(),

  // By inquiry and decision maker. A row's owner is its inquiry's id.
  pub contacts: store.Table<(Text, Text), Private<SavedContact>> = store.Table(),
}

pub State is store.Tables

// Saves an inquiry, and puts what happened to it in its history.
pub fn State.save(
  edit self,
  edit tx: saved_state.Tx,
  id: Str,
  take changed: Inquiry,
  event: Event,
  note: Note = "",
) {
  @inquiries.put(id, changed)
  @record(edit tx, id, event, note)
}

pub fn State.record(edit self, edit tx: saved_state.Tx, id: Str, event: Event, note: Note = "") {
  signature = Signature {
    name: account.name_of(self, tx.user_id),
    is_director: roles.is_director(tx.role),
  }

  entry = Entry { at: tx.now, by_id: tx.user_id, signature, event, note }
  @history.insert((id, tx.new_id()), entry)
}

// How many times it has been booked, closed or reopened. A screen that missed one of those has a
// smaller number, even if the inquiry now looks as it did.
pub fn State.status_changes(self, id: Str) -> Int { @history.count_by(it => it.status_changes, id) }

// Whether a screen with that count had the inquiry's last booking, closing or reopening.
pub spec fn is_up_to_date(db: State, id: Text, seen_changes: Int) -> Bool {
  seen_changes == db.status_changes(id)
}

pub const database = saved_state.Database<State>.new()

// Users sign in with an email address that they've shown is theirs. Their session is in a cookie.
pub const store_options: saved_state.Options = saved_state.Options {
  members: members.Options {
    token_transport: :cookie,
    names: :confirmed_emails,
    // So that a director who leaves can be removed by another.
    top_role: Role.director.rank(),
  },
}

// The rules' messages give these numbers too.
const most_former_names = 100
const most_lines_each = 1_000

pub State is saved_state.Stored {
  keeps_members = true
  keeps_jobs = true
  staff_role = Role.director.rank()  // The lowest rank for an export that takes `Staff`.

  // This runs after every change, whichever mutation made it. If a rule is broken, nothing is
  // saved. Each `proved require` has `stet prove` show that no mutation can break that rule.
  fn rules(before: State, after: State, edit tx: saved_state.Tx) {
    State { names, former_names, invitations, inquiries, history, contacts } = after
    is_director = roles.is_director(tx.role)

    only_own_name = names.all_changes(before.names, (member_id, _, _) => member_id == tx.user_id)
    kept_names =
      tx.keeps_rule("only a director can set someone else's name", only_own_name or is_director)
    proved require kept_names

    is_remembered = names.all_changes(before.names, (member_id, old_row, _) => {
      given_up = old_row else return true
      member_id != tx.user_id or former_names.get(member_id)?.has(given_up) == true
    })

    none_is_forgotten = former_names.all_changes(before.former_names, (_, old_row, new_row) => {
      was = old_row else return true
      new_row is some(now) and was.size <= now.size and now[..was.size] == was[..]
    })

    kept_former = tx.keeps_rule(
      "a name that someone gives up is remembered",
      is_remembered and none_is_forgotten,
    )
    proved require kept_former

    // Each new name is compared with all of these, while other changes wait.
    has_few_names = former_names.all_changes(before.former_names, (_, old_row, new_row) => {
      (new_row?.size else 0) <= max(most_former_names, old_row?.size else 0)
    })

    tx.guard_rule(
      "nobody piles up former names",
      has_few_names,
      message: "You've changed your name 100 times, which is the most that anyone can.",
    )

    is_free = names.all_changes(before.names, (member_id, _, new_row) => {
      name = new_row else return true
      not account.is_name_taken(after, name, member_id)
    })

    tx.guard_rule(
      "nobody takes a name that a colleague has or had",
      is_free,
      message: "That name is taken.",
    )

    is_traced = invitations.all_changes(before.invitations, (id, _, sender_id) => {
      if sender_id is none { not is_invitee(tx.members, id) } else { sender_id == tx.user_id }
    })

    has_sender = names.all_changes(before.names, (id, _, _) => {
      invitations.has(id) or not is_invitee(tx.members, id)
    })

    tx.guard_rule("an invitation is on record as its sender's", is_traced and has_sender)

    // A rule isn't told whose account has changed, so this looks at every open invitation.
    senders_direct = invitations.all().values().all(sender_id => {
      tx.members.get(sender_id) is some(sender)
        and roles.is_director(sender.role)
        and not sender.disabled
    })

    tx.guard_rule("an invitation lasts only while its sender is a director", senders_direct)

    is_legible = names.all_new_values(before.names, name => name, name => reads_as_typed(name))
      and inquiries.all_changes(before.inquiries, (_, was, new_row) => {
        now = new_row else return true
        changes.adds_only_legible_names(was, now)
      })

    tx.guard_rule("a new name, title or venue reads as it was typed", is_legible)

    starts_fairly = inquiries.all_changes(before.inquiries, (_, was, now) => {
      started = now else return false
      was is not none or changes.starts_fairly(started, tx.user_id)
    })

    kept_start = tx.keeps_rule(
      "an inquiry starts open, as its starter's, with no yes, no or ask, and is never deleted",
      starts_fairly,
    )
    proved require kept_start

    only_planner = all_edits(before, after, (was, now) => {
      not changes.is_revised(was, now) or (was.planner_id == tx.user_id and was.status is :open)
    })

    kept_planner =
      tx.keeps_rule("only its planner revises an inquiry, while it's open", only_planner)
    proved require kept_planner

    versions_stay = all_edits(before, after, (was, now) => changes.keeps_versions(was, now))
    kept_versions = tx.keeps_rule("a version is never edited or removed", versions_stay)
    proved require kept_versions

    yeses_stay = all_edits(before, after, (was, now) => changes.leaves_yeses_alone(was, now))
    kept_yeses = tx.keeps_rule("a revision doesn't move anyone's yes or say", yeses_stay)
    proved require kept_yeses

    yeses_are_logged = inquiries.all_changes(before.inquiries, (id, old_row, new_row) => {
      (some(was), some(now)) = (old_row, new_row) else return true
      changes.accounts_for_yeses(was, now, event => is_logged(before, after, id, event))
    })

    kept_logging = tx.keeps_rule("a yes comes or goes only as the history says", yeses_are_logged)
    proved require kept_logging

    noes_are_logged = inquiries.all_changes(before.inquiries, (id, old_row, new_row) => {
      (some(was), some(now)) = (old_row, new_row) else return true
      changes.accounts_for_noes(was, now, event => is_logged(before, after, id, event))
    })

    kept_noes =
      tx.keeps_rule("a no comes, is answered or goes only as the history says", noes_are_logged)
    proved require kept_noes

    objectors_stay = all_edits(before, after, (was, now) => changes.keeps_objectors(was, now))
    kept_objectors =
      tx.keeps_rule("someone who is taken off leaves their noes behind", objectors_stay)
    proved require kept_objectors

    asks_are_logged = inquiries.all_changes(before.inquiries, (id, old_row, new_row) => {
      (some(was), some(now)) = (old_row, new_row) else return true
      changes.accounts_for_asks(was, now, event => is_logged(before, after, id, event))
    })

    kept_asks =
      tx.keeps_rule("an ask comes only as the history says, and ends for good", asks_are_logged)
    proved require kept_asks

    people_are_logged = inquiries.all_changes(before.inquiries, (id, old_row, new_row) => {
      (some(was), some(now)) = (old_row, new_row) else return true
      changes.accounts_for_people(was, now, event => is_logged(before, after, id, event))
    })

    kept_people = tx.keeps_rule(
      "someone is renamed, given other topics or taken off only as the history says",
      people_are_logged,
    )
    proved require kept_people

    past_stays = all_edits(before, after, (was, now) => changes.keeps_past_topics(was, now))
    kept_past =
      tx.keeps_rule("what someone had a say in at each version is never rewritten", past_stays)
    proved require kept_past

    // The first release compared names less strictly, so a clash that it saved is let be.
    no_new_twins = inquiries.all_changes(before.inquiries, (_, old_row, new_row) => {
      now = new_row else return true
      changes.tells_people_apart(now)
        or (old_row is some(was) and not changes.tells_people_apart(was))
    })

    tx.guard_rule("no two people on an inquiry share an id or a name", no_new_twins)

    is_in_time = inquiries.all_changes(before.inquiries, (_, was, new_row) => {
      now = new_row else return true
      not changes.takes_a_past_date(was, now, tx.now)
    })

    kept_dates = tx.keeps_rule("a date that has passed isn't proposed or confirmed", is_in_time)
    proved require kept_dates

    only_director =
      all_edits(before, after, (was, now) => is_director or not changes.needs_director(was, now))
    kept_director = tx.keeps_rule("only a director confirms, unbooks or hands over", only_director)
    proved require kept_director

    no_colleague = all_edits(before, after, (was, now) => {
      was.status == now.status or was.planner_id == tx.user_id or is_director
    })

    kept_closing =
      tx.keeps_rule("only its planner or a director closes or reopens it", no_colleague)
    proved require kept_closing

    status_is_logged = inquiries.all_changes(before.inquiries, (id, old_row, new_row) => {
      (some(was), some(now)) = (old_row, new_row) else return true
      changes.accounts_for_status(was, now, event => is_logged(before, after, id, event))
    })

    kept_status = tx.keeps_rule(
      "an inquiry is booked, closed or reopened only as the history says",
      status_is_logged,
    )
    proved require kept_status

    is_recorded = inquiries.all_changes(before.inquiries, (id, _, _) => {
      history.count_under(id) > before.history.count_under(id)
    })

    kept_record = tx.keeps_rule("every change to an inquiry is in its history", is_recorded)
    proved require kept_record

    signature = Signature { name: before.names.get(tx.user_id) else "Someone", is_director }
    is_honest = history.all_old_rows(before.history, _ => false)
      and history.all_new_values(before.history, entry => entry.by_id, id => id == tx.user_id)
      and history.all_new_values(before.history, entry => entry.signature, it => it == signature)
      and history.all_new_values(before.history, entry => entry.at, at => at == tx.now)
    kept_history = tx.keeps_rule("the history is signed and dated, and never rewritten", is_honest)
    proved require kept_history

    // A screen loads the whole history, which can never shrink. Each version and each person adds a
    // line, so this bounds those too. It's per author, so that nobody can use up another's room.
    has_room = history.all_changes(before.history, (key, _, _) => {
      history.count_under(key.0) <= most_lines_each
        or lines_by(after, key.0, tx.user_id) <= most_lines_each
    })

    tx.guard_rule(
      "nobody floods an inquiry's history",
      has_room,
      message: "You've added 1,000 lines to this inquiry's history, which is the most that one person can.",
    )

    only_own_contacts = contacts.all_changes(before.contacts, (key, _, _) => {
      is_director or before.inquiries.get(key.0)?.planner_id == tx.user_id
    })

    kept_contacts =
      tx.keeps_rule("only its planner or a director changes contact details", only_own_contacts)
    proved require kept_contacts

    no_contact_left = inquiries.all_changes(before.inquiries, (id, old_row, new_row) => {
      (some(was), some(now)) = (old_row, new_row) else return true
      changes.taken_off(was, now).all(person_id => not contacts.has((id, person_id)))
    })

    kept_erasing =
      tx.keeps_rule("someone who is taken off leaves no contact details", no_contact_left)
    proved require kept_erasing
  }

  // A release also tests this on the rows that it starts with.
  fn invariants(before: State, after: State, edit checks: saved_state.Checks) {
    is_sound = after.inquiries.all_new_values(
      before.inquiries,
      saved => changes.is_soundly_booked(saved),
      holds => holds,
    )
    kept_bookings =
      checks.keeps_rule("a booking is of the current version, which everyone agrees to", is_sound)
    proved require kept_bookings

    none_is_ahead = after.inquiries.all_new_values(
      before.inquiries,
      saved => changes.names_no_future_version(saved),
      holds => holds,
    )
    kept_order = checks.keeps_rule(
      "nobody's yes, ask or past topics are of a version that's yet to come",
      none_is_ahead,
    )
    proved require kept_order
  }
}

// Tests each inquiry that was there before the change, and is different after it.
fn all_edits(before: State, after: State, rule: fn(Inquiry, Inquiry) -> Bool) -> Bool {
  after.inquiries.all_changes(before.inquiries, (_, old_row, new_row) => {
    (some(was), some(now)) = (old_row, new_row) else return true
    rule(was, now)
  })
}

// Whether this change added the event to that inquiry's history. It reads only the new entries.
fn is_logged(before: State, after: State, id: Str, event: Event) -> Bool {
  not after.history.all_changes(before.history, (key, _, entry) => {
    key.0 != id or entry?.event != event
  })
}

fn is_invitee(team: members.Members, id: Str) -> Bool { team.get(id)?.invited == true }

fn lines_by(db: State, id: Str, user_id: Str) -> Int {
  var count = 0
  for row in db.history.all().under(id) {
    if row.value().by_id == user_id { count += 1 }
  }

  count
}
