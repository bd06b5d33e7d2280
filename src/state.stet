// What the server saves, and the rules that it follows. Rows are held in memory, and each change is
// synced to a log on disk before the reply is sent.
import time
import server/members
import server/private_rows { Private }
import server/saved_state
import server/store
import ./account
import ./changes
import ./events { Entry, Event, Signature }
import ./inquiry { Inquiry, Name, Note, SavedContact }
import ./roles
import ./roles { Role }
import ./rules

pub data InquiryIndexes { open_for: store.Index<Text>, booked_on: store.Index<time.Date> }

pub InquiryIndexes is store.Indexes<Text, Inquiry> {
  fn add_keys(edit self, _id: Text, saved: Inquiry) {
    if saved.status is :open { @open_for.add(saved.planner_id) }
    if saved.status is :booked(_) and saved.current_terms() is some(booked) {
      @booked_on.add(booked.date)
    }
  }
}

pub data HistoryIndexes { status_changes: store.Index<Text> }

pub HistoryIndexes is store.Indexes<(Text, Text), Entry> {
  fn add_keys(edit self, key: (Text, Text), entry: Entry) {
    if entry.event is :confirmed(_) | :unbooked | :closed | :reopened { @status_changes.add(key.0) }
  }
}

pub type State {
  // By user id. Show these to others, and not email addresses.
  pub names: store.Table<Text, Name> = store.Table(),
  // By user id, oldest first.
  pub former_names: store.Table<Text, List<Name>> = store.Table(),
  // The id of whoever last sent each invitation, by its invitee's id, until it's accepted or ended.
  // One from before this table was added has no row.
  pub invitations: store.Table<Text, Text> = store.Table(),
  // by id
  pub inquiries: store.Table<Text, Inquiry, store.InMemory, InquiryIndexes> = store.Table(),
  // by inquiry, and then in order
  pub history: store.Table<(Text, Text), Entry, store.InMemory, HistoryIndexes> = store.Table(),

  // By inquiry and decision maker. A row's owner is its inquiry's id.
  pub contacts: store.Table<(Text, Text), Private<SavedContact>> = store.Table(),
}

pub State is store.Tables

// Saves an inquiry, and puts what happened to it in its history.
pub fn State.save(
  edit self,
  edit tx: saved_state.Tx,
  id: Str,
  take changed: Inquiry,
  event: Event,
  note: Note = "",
) {
  @inquiries.put(id, changed)
  @record(edit tx, id, event, note)
}

pub fn State.record(edit self, edit tx: saved_state.Tx, id: Str, event: Event, note: Note = "") {
  signature = Signature {
    name: account.name_of(self, tx.user_id),
    is_director: roles.is_director(tx.role),
  }

  entry = Entry { at: tx.now, by_id: tx.user_id, signature, event, note }
  @history.insert((id, tx.new_id()), entry)
}

// How many times it has been booked, closed or reopened. A screen that missed one of those has a
// smaller number, even if the inquiry now looks as it did.
pub fn State.status_changes(self, id: Str) -> Int { @history.count_by(it => it.status_changes, id) }

// Whether a screen with that count had the inquiry's last booking, closing or reopening.
pub spec fn is_up_to_date(db: State, id: Text, seen_changes: Int) -> Bool {
  seen_changes == db.status_changes(id)
}

pub const database = saved_state.Database<State>.new()

// Users sign in with an email address that they've shown is theirs. Their session is in a cookie.
pub const store_options: saved_state.Options = saved_state.Options {
  members: members.Options {
    token_transport: :cookie,
    names: :confirmed_emails,
    // So that a director who leaves can be removed by another.
    top_role: Role.director.rank(),
  },
}

pub State is saved_state.Stored {
  keeps_members = true
  keeps_jobs = true
  staff_role = Role.director.rank()  // The lowest rank for an export that takes `Staff`.

  // This runs after every change, whichever mutation made it.
  fn rules(before: State, after: State, edit tx: saved_state.Tx) {
    // A new table won't compile until it's listed here, so that its rules aren't forgotten.
    State { names: _, former_names: _, invitations: _, inquiries: _, history: _, contacts: _ } =
      after

    rules.about_names(before, after, edit tx)
    rules.about_invitations(before, after, edit tx)
    rules.about_revisions(before, after, edit tx)
    rules.about_asks_and_answers(before, after, edit tx)
    rules.about_decision_makers(before, after, edit tx)
    rules.about_booking_and_filing(before, after, edit tx)
    rules.about_history(before, after, edit tx)
    rules.about_contacts(before, after, edit tx)

    // Keep a `proved require` in this function. Without one, the prover would ask it, and not each
    // mutation, to prove the rules above.
    is_recorded = after.inquiries.all_changes(before.inquiries, (id, _, _) => {
      after.history.count_under(id) > before.history.count_under(id)
    })

    kept_record = tx.keeps_rule("each change to an inquiry adds to its history", is_recorded)
    proved require kept_record
  }

  // A release also tests this on the rows that it starts with.
  fn invariants(before: State, after: State, edit checks: saved_state.Checks) {
    is_sound = after.inquiries.all_new_values(
      before.inquiries,
      saved => changes.is_soundly_booked(saved),
      holds => holds,
    )
    kept_bookings =
      checks.keeps_rule("a booking is of the current version, which everyone agrees to", is_sound)
    proved require kept_bookings

    none_is_ahead = after.inquiries.all_new_values(
      before.inquiries,
      saved => changes.names_no_future_version(saved),
      holds => holds,
    )
    kept_order = checks.keeps_rule(
      "nobody's yes, ask or past topics are of a version that's yet to come",
      none_is_ahead,
    )
    proved require kept_order
  }
}
