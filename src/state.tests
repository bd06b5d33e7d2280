// These tests break each rule on purpose. The mutations never do, so nothing else would notice if a
// rule were weakened or removed.
import ../share/terms { Terms }
import ./agreement { barn, Say, versions_of }
import ./inquiry { Decider, Status }

// Ann plans this. Its price has gone up once, and Mia has agreed to that.
fn agreed_inquiry(status: Status) -> Inquiry {
  Inquiry {
    title: "Mia & Leo",
    planner_id: "ann",
    status,
    versions: versions_of([barn(), Terms { ..barn(), price: 27_000 }]),
    deciders: [
      Decider { id: "m", name: "Mia", relation: "", say: Say { topics: [:price] }.agreeing_to(2) },
    ],
  }
}

// Dana is the director, and anyone else is a planner.
fn passes_rules(
  user_id: Str,
  status: Status,
  make_edit: fn(edit State, edit saved_state.Tx),
) -> Bool {
  var before = State {}
  before.inquiries.insert("1", agreed_inquiry(status))
  before.history.insert(("1", "first"), entry_by("ann"))
  role = if user_id == "dana" { Role.director } else { Role.planner }
  var after = copy before, tx = saved_state.fake_tx(user_id, Moment.epoch(), role.rank())
  make_edit(edit after, edit tx)
  saved_state.run_rules(before, after, edit tx)
  tx.broken_rule is none
}

fn entry_by(user_id: Str) -> Entry {
  Entry { at: Moment.epoch(), by_id: user_id, event: :noted, note: "" }
}

// This adds to the history too, so that a refusal is for the edit itself.
fn is_allowed(user_id: Str, status: Status = :open, make_edit: fn(edit State)) -> Bool {
  passes_rules(user_id, status, (db, tx) => {
    make_edit(edit db)
    for id in ["1", "2"] { db.record(edit tx, id, :noted) }
  })
}

fn may_edit(user_id: Str, status: Status = :open, make_edit: fn(edit Inquiry)) -> Bool {
  is_allowed(user_id, status: status, db => {
    _ = db.inquiries.update("1", it => make_edit(edit it))
  })
}

fn revise(edit saved: Inquiry) { saved.versions.append(versions_of([barn()])) }

test "only a director can set someone else's name" {
  expect is_allowed(each("ann", "dana"), db => db.names.put("ann", "Ann"))
  expect not is_allowed("bo", db => db.names.put("ann", "Ann"))
}

test "an inquiry starts open, as its starter's, and is never deleted" {
  expect is_allowed("ann", db => db.inquiries.put("2", agreed_inquiry(:open)))
  expect not is_allowed("bo", db => db.inquiries.put("2", agreed_inquiry(:open)))
  expect not is_allowed("ann", db => db.inquiries.put("2", agreed_inquiry(:booked(2))))
  expect not is_allowed(each("ann", "dana"), db => db.inquiries.remove("1"))
}

test "only its planner revises an inquiry, while it's open" {
  expect may_edit("ann", it => revise(edit it))
  expect not may_edit("ann", status: :closed, it => revise(edit it))
  expect not may_edit("ann", status: :booked(2), it => { it.deciders[0].name = "Maya" })

  other = each("bo", "dana")
  expect not may_edit(other, it => revise(edit it))
  expect not may_edit(other, it => it.deciders.clear())
  expect not may_edit(other, it => { it.title = "Ours now" })
}

test "a version is never edited or removed" {
  expect not may_edit("ann", it => { it.versions[each(0, 1)].terms.guests = 10 })
  expect not may_edit("ann", it => it.versions.truncate(1))
}

test "a revision doesn't move anyone's yes or say" {
  expect not may_edit("ann", it => {
    revise(edit it)
    it.deciders[0].say = it.deciders[0].say.agreeing_to(3)
  })
}

test "only a director confirms, unbooks or hands over" {
  user_id = each("ann", "bo", "dana")
  is_director = user_id == "dana"
  expect may_edit(user_id, it => { it.status = :booked(2) }) == is_director
  expect may_edit(user_id, status: :booked(2), it => { it.status = :open }) == is_director
  expect may_edit(user_id, it => { it.planner_id = "bo" }) == is_director
}

test "only its planner or a director closes or reopens it" {
  user_id = each("ann", "bo", "dana")
  expect may_edit(user_id, it => { it.status = :closed }) == (user_id != "bo")
  expect may_edit(user_id, status: :closed, it => { it.status = :open }) == (user_id != "bo")
}

test "a booking is of the current version, which everyone agrees to" {
  expect not may_edit("dana", it => { it.status = :booked(1) })

  booked = agreed_inquiry(:booked(2))
  expect changes.is_soundly_booked(booked)
  expect not changes.is_soundly_booked(Inquiry { ..booked, deciders: [] })

  leo = Decider { id: "l", name: "Leo", relation: "", say: Say { topics: [:price] }.agreeing_to(1) }
  expect not changes.is_soundly_booked(Inquiry { ..booked, deciders: booked.deciders + [leo] })
}

test "every change to an inquiry is in its history" {
  recorded_under = each("1", "2")
  is_saved = passes_rules("ann", :open, (db, tx) => {
    db.inquiries.put("1", agreed_inquiry(:closed))
    db.record(edit tx, recorded_under, :closed)
  })

  expect is_saved == (recorded_under == "1")
}

test "the history is signed, and never rewritten" {
  expect is_allowed("bo", db => db.history.put(("1", "second"), entry_by("bo")))
  expect not is_allowed("bo", db => db.history.put(("1", "second"), entry_by("ann")))
  expect not is_allowed("dana", db => db.history.put(("1", "first"), entry_by("dana")))
  expect not is_allowed(each("ann", "dana"), db => db.history.remove(("1", "first")))
}

test "only its planner or a director changes contact details" {
  (user_id, row) = (each("ann", "bo", "dana"), Private("1", SavedContact { phone: "555 0142" }))
  expect is_allowed(user_id, db => db.contacts.put(("1", "m"), row)) == (user_id != "bo")
}

test "someone who is taken off leaves no contact details" {
  is_erased = each(true, false)
  is_saved = is_allowed("ann", db => {
    if not is_erased { db.contacts.put(("1", "m"), Private("1", SavedContact {})) }
    db.inquiries.put("1", Inquiry { ..agreed_inquiry(:open), deciders: [] })
  })

  expect is_saved == is_erased
}
