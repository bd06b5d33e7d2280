// These tests break each rule on purpose. The mutations never do, so nothing else would notice if a
// rule were weakened or removed.
import ../share/terms { Terms }
import ./agreement { No, Say, Yes }
import ./helpers { barn, day, versions_of }
import ./inquiry { Decider, Objector, Status }
import ./waiting { Ask }

// Ann plans this. Its price has gone up once, and Mia has agreed to that.
fn inquiry_row(status: Status) -> Inquiry {
  Inquiry {
    title: "Mia & Leo",
    planner_id: "ann",
    status,
    versions: versions_of([barn(), Terms { ..barn(), price: 27_000 }]),
    deciders: [
      Decider { id: "m", name: "Mia", relation: "", say: Say { topics: [:price] }.agreeing_to(2) },
    ],
  }
}

// Dana is the director, and anyone else is a planner.
fn passes_rules(
  user_id: Str,
  status: Status,
  now: Moment = Moment.epoch(),
  make_edit: fn(edit State, edit saved_state.Tx),
) -> Bool {
  var before = State {}
  for name in ["ann", "bo", "dana"] { before.names.insert(name, Name.of(name) else never) }
  before.former_names.insert("dana", ["Director"])
  before.inquiries.insert("1", inquiry_row(status))
  before.history.insert(("1", "first"), entry_by("ann"))
  role = if user_id == "dana" { Role.director } else { Role.planner }
  var after = copy before, tx = saved_state.fake_tx(user_id, now, role.rank())
  make_edit(edit after, edit tx)
  saved_state.run_rules(before, after, edit tx)
  tx.broken_rule is none
}

fn entry_by(user_id: Str) -> Entry {
  signature = Signature { name: Name.of(user_id) else never, is_director: user_id == "dana" }
  Entry { at: Moment.epoch(), by_id: user_id, signature, event: :noted, note: "" }
}

const status_events: List<Event> = [:confirmed(1), :confirmed(2), :unbooked, :closed, :reopened]

// This adds to the history too, so that a refusal is for the edit itself.
fn is_allowed(user_id: Str, status: Status = :open, make_edit: fn(edit State)) -> Bool {
  passes_rules(user_id, status, (db, tx) => {
    for event in status_events { db.record(edit tx, "1", event) }
    db.record(edit tx, "2", :noted)
    make_edit(edit db)
  })
}

fn may_edit(user_id: Str, status: Status = :open, make_edit: fn(edit Inquiry)) -> Bool {
  is_allowed(user_id, status: status, db => {
    _ = db.inquiries.update("1", it => make_edit(edit it))
  })
}

fn hugo() -> Decider {
  Decider { id: "h", name: "Hugo", relation: "", say: Say { topics: [:price] } }
}

// Ann edits Mia, who has agreed, and Hugo, who hasn't, and puts `event` in the history.
fn may_edit_people(
  event: Event,
  logged_under: Str = "1",
  make_edit: fn(edit List<Decider>),
) -> Bool {
  var before = State {}, saved = inquiry_row(:open)
  saved.deciders.push(hugo())
  before.inquiries.insert("1", saved)

  // A yes that he once gave, and took back, mustn't do for a new one.
  before.history.insert(("1", "first"), Entry {
    ..entry_by("ann"),
    event: :agreed("Hugo", 2, :phone),
  })

  var after = copy before, tx = saved_state.fake_tx("ann", Moment.epoch())
  make_edit(edit saved.deciders)
  after.save(edit tx, "1", saved, :noted)
  after.record(edit tx, logged_under, event)
  saved_state.run_rules(before, after, edit tx)
  tx.broken_rule is none
}

fn revise(edit saved: Inquiry) { saved.versions.append(versions_of([barn()])) }

fn rename_ann(edit db: State, name: Name) {
  db.names.put("ann", name)
  db.former_names.put("ann", ["ann"])
}

test "only a director can set someone else's name" {
  expect is_allowed(each("ann", "dana"), db => rename_ann(edit db, "Ann"))
  expect not is_allowed("bo", db => rename_ann(edit db, "Ann"))
}

test "a name that someone gives up is remembered" {
  expect not is_allowed("ann", db => db.names.put("ann", "Annie"))
  expect not is_allowed("dana", db => db.former_names.remove("dana"))
  expect not is_allowed("dana", db => db.former_names.put("dana", ["Dee", "Director"]))
}

test "nobody takes a name that a colleague has or had" {
  expect not is_allowed("ann", db => rename_ann(edit db, "Dana"))
  expect not is_allowed("ann", db => rename_ann(edit db, "Director"))
}

test "a new name, title or venue reads as it was typed" {
  expect not is_allowed("ann", db => rename_ann(edit db, "\u{ad}"))
  expect not may_edit("ann", it => { it.title = "\u{ad}" })
  expect not may_edit("ann", it => {
    it.versions.append(versions_of([Terms { ..barn(), venue: "\u{ad}" }]))
  })

  expect not may_edit_people(:corrected("Hugo", "\u{ad}"), it => { it[1].name = "\u{ad}" })

  saved_earlier = Inquiry { ..inquiry_row(:open), title: "\u{ad}" }
  expect changes.adds_only_legible_names(saved_earlier, Inquiry {
    ..saved_earlier,
    status: :closed,
  })
}

test "an inquiry starts open, as its starter's, with no yes, no or ask, and is never deleted" {
  fresh = Inquiry { ..inquiry_row(:open), deciders: [hugo()] }
  expect is_allowed("ann", db => db.inquiries.put("2", fresh))
  expect not is_allowed("bo", db => db.inquiries.put("2", fresh))
  expect not is_allowed("ann", db => db.inquiries.put("2", Inquiry { ..fresh, status: :closed }))
  expect not is_allowed("ann", db => db.inquiries.put("2", inquiry_row(:open)))
  answered = each(refusing_hugo(), asked_hugo())
  expect not is_allowed("ann", db => db.inquiries.put("2", Inquiry {
    ..fresh,
    deciders: [answered],
  }))

  expect not is_allowed("ann", db => db.inquiries.put("2", inquiry_row(:booked(2))))
  expect not is_allowed(each("ann", "dana"), db => db.inquiries.remove("1"))
}

test "only its planner revises an inquiry, while it's open" {
  expect may_edit("ann", it => revise(edit it))
  expect not may_edit("ann", status: :closed, it => revise(edit it))
  expect not may_edit("ann", status: :booked(2), it => { it.deciders[0].name = "Maya" })

  other = each("bo", "dana")
  expect not may_edit(other, it => revise(edit it))
  expect not may_edit(other, it => it.deciders.clear())
  expect not may_edit(other, it => { it.title = "Ours now" })
}

test "a version is never edited or removed" {
  expect not may_edit("ann", it => { it.versions[each(0, 1)].terms.guests = 10 })
  expect not may_edit("ann", it => it.versions.truncate(1))
}

test "a revision doesn't move anyone's yes or say" {
  expect not may_edit("ann", it => {
    revise(edit it)
    it.deciders[0].say = it.deciders[0].say.agreeing_to(3)
  })
}

fn give_yes(edit person: Decider, version: Int) { person.say = person.say.agreeing_to(version) }

test "a yes appears only with a new line that names its person and its version" {
  logged = Event.agreed("Hugo", 2, :letter)
  expect may_edit_people(logged, people => give_yes(edit people[1], 2))
  expect not may_edit_people(logged, logged_under: "2", people => give_yes(edit people[1], 2))

  other = each(Event.noted, :agreed("Mia", 2, :letter), :agreed("Hugo", 1, :letter))
  expect not may_edit_people(other, people => give_yes(edit people[1], 2))
}

test "an edit of one person doesn't give a yes to another, or to a newcomer" {
  expect not may_edit_people(:say_changed("Mia", [:price]), people => {
    people[1].say = copy people[0].say
  })

  rosa = Decider { ..hugo(), id: "r", name: "Rosa" }
  expect may_edit_people(:added("Rosa", [:price]), people => people.push(rosa))
  expect not may_edit_people(:added("Rosa", [:price]), people => {
    people.push(Decider { ..rosa, say: people[0].say })
  })
}

test "a yes covers only the topics that they had when it was logged" {
  wider = Yes { version: 2, topics: [:venue, :price] }
  expect not may_edit_people(:agreed("Hugo", 2, :phone), people => { people[1].say.yes = wider })
  expect not may_edit_people(:say_changed("Mia", [:price]), people => { people[0].say.yes = wider })
}

test "a yes moves or goes only as the history says" {
  expect not may_edit_people(:noted, people => give_yes(edit people[0], 1))
  name = each("Mia", "Hugo")
  is_saved = may_edit_people(:took_back(name, 2), people => { people[0].say.yes = none })
  expect is_saved == (name == "Mia")
}

fn no_to_price() -> No {
  No { id: "n", version: 2, terms: Terms { ..barn(), price: 27_000 }, topics: [:price], reason: "" }
}

fn refusing_hugo() -> Decider {
  Decider { ..hugo(), say: Say { topics: [:price], open_noes: [no_to_price()] } }
}

fn asked_hugo() -> Decider {
  Decider { ..hugo(), ask: Ask { version: 2, topics: [:price], reply_by: day("2027-03-08") } }
}

// Ann edits an inquiry that has just this person, and puts `event` in the history.
fn may_edit_with(person: Decider, event: Event, make_edit: fn(edit Inquiry)) -> Bool {
  var before = State {}, saved = Inquiry { ..inquiry_row(:open), deciders: [person] }
  before.inquiries.insert("1", saved)
  var after = copy before, tx = saved_state.fake_tx("ann", Moment.epoch())
  make_edit(edit saved)
  after.save(edit tx, "1", saved, event)
  saved_state.run_rules(before, after, edit tx)
  tx.broken_rule is none
}

test "a no appears only with a line that names it, and is to the current version" {
  logged = Event.said_no("Hugo", 2, [:price], :phone)
  (event, no, is_true) = each(
    (logged, no_to_price(), true),
    (Event.said_no("Mia", 2, [:price], :phone), no_to_price(), false),
    (Event.said_no("Hugo", 2, [:date], :phone), no_to_price(), false),
    (Event.said_no("Hugo", 1, [:price], :phone), No { ..no_to_price(), version: 1 }, false),
    (logged, No { ..no_to_price(), terms: barn() }, false),
  )
  expect may_edit_with(hugo(), event, it => it.deciders[0].say.open_noes.push(no)) == is_true
  expect not may_edit_with(hugo(), :added("Rosa", [:price]), it => {
    it.deciders.push(Decider { ..refusing_hugo(), id: "r", name: "Rosa" })
  })
}

test "a no goes only with a line that takes it back, and only while it's open" {
  (name, version) = (each("Hugo", "Mia"), each(2, 1))
  event = Event.took_back_no(name, version, [:price])
  expect may_edit_with(refusing_hugo(), event, it => it.deciders[0].say.open_noes.clear())
    == (name == "Hugo" and version == 2)

  answered = Decider { ..hugo(), say: refusing_hugo().say.agreeing_to(2) }
  expect not may_edit_with(answered, event, it => it.deciders[0].say.answered_noes.clear())
}

test "a no is answered by the next yes and by nothing else, and never for an earlier version" {
  version = each(2, 1)
  event = Event.agreed("Hugo", version, :letter)
  expect may_edit_with(refusing_hugo(), event, it => give_yes(edit it.deciders[0], version))
    == (version == 2)
  expect not may_edit_with(refusing_hugo(), event, it => {
    it.deciders[0].say.yes = Yes { version, topics: [:price] }
  })

  expect not may_edit_with(refusing_hugo(), :noted, it => {
    it.deciders[0].say = Say { topics: [:price], answered_noes: [no_to_price()] }
  })
}

test "someone who is taken off leaves their noes behind, for good" {
  is_kept = each(true, false)
  objector = Objector { name: "Hugo", noes: [no_to_price()] }
  is_saved = may_edit_with(refusing_hugo(), :removed("Hugo"), it => {
    it.deciders.clear()
    if is_kept { it.objectors_taken_off.push(objector) }
  })

  expect is_saved == is_kept
  was = Inquiry { ..inquiry_row(:open), objectors_taken_off: [objector] }
  expect not changes.keeps_objectors(was, inquiry_row(:open))
  expect not may_edit(each("bo", "dana"), it => it.objectors_taken_off.push(objector))
}

test "an ask appears only with a line that names it, and is about the current version" {
  (name, version, reply_by) =
    (each("Hugo", "Mia"), each(2, 1), day(each("2027-03-08", "2027-03-09")))
  is_saved = may_edit_with(hugo(), :asked(name, version, day("2027-03-08"), :phone), it => {
    it.deciders[0].ask = Ask { version, topics: [:price], reply_by }
  })

  expect is_saved == (name == "Hugo" and version == 2 and reply_by.day == 8)
}

test "an ask that has ended isn't kept, where it could come back" {
  is_dropped = each(true, false)
  is_saved = may_edit_with(asked_hugo(), :agreed("Hugo", 2, :phone), it => {
    give_yes(edit it.deciders[0], 2)
    if is_dropped { it.deciders[0].ask = none }
  })

  expect is_saved == is_dropped
}

test "someone is renamed or taken off only as the history says" {
  name = each("Mia", "Hugo")
  is_true = name == "Mia"
  expect may_edit_people(:corrected(name, "Rosa"), it => { it[0].name = "Rosa" }) == is_true
  expect may_edit_people(:removed(name), people => { _ = people.remove(0) }) == is_true
}

test "a line that says that someone was taken off doesn't pass their yes to another name" {
  expect not may_edit_people(:removed("Mia"), people => { people[0].name = "Rosa" })
}

test "someone's topics change only with a line that names them and their new topics" {
  (event, is_true) = each(
    (Event.say_changed("Mia", [:date]), true),
    (Event.say_changed("Hugo", [:date]), false),
    (Event.say_changed("Mia", [:venue]), false),
  )
  versions = inquiry_row(:open).versions
  expect may_edit_people(event, it => { it[0].say = it[0].say.with_topics([:date], versions) })
    == is_true
}

test "what someone had a say in at each version is never rewritten" {
  (event, versions) = (Event.say_changed("Mia", [:date]), inquiry_row(:open).versions)
  expect may_edit_people(event, it => { it[0].say = it[0].say.with_topics([:date], versions) })
  expect not may_edit_people(event, it => { it[0].say.topics = [:date] })
  expect not may_edit_people(event, it => { it[0].say.past_topics = [[:price], []] })
}

test "nobody's yes or past topics are of a version that's yet to come" {
  version = each(2, 3)
  expect may_edit_people(:agreed("Hugo", version, :phone), it => give_yes(edit it[1], version))
    == (version == 2)
  expect may_edit_people(:noted, it => it[0].say.past_topics.grow_by(version, [:price]))
    == (version == 2)
}

test "no two people on an inquiry share an id or a name" {
  expect not may_edit_people(:corrected("Hugo", "mia"), people => { people[1].name = "mia" })
  expect not may_edit_people(:added("Rosa", [:price]), people => {
    people.push(Decider { ..people[0], name: "Rosa" })
  })
}

test "a date that has passed isn't proposed or confirmed" {
  // The wedding is on September 18, which ends in the last time zone at noon UTC on the 19th.
  (clock, is_in_time) = each(("2027-09-19T11:59:59Z", true), ("2027-09-19T12:00:00Z", false))
  now = time.parse(clock) else never
  var revised = inquiry_row(:open)
  revise(edit revised)
  (user_id, changed, event, needs_time) = each(
    ("ann", revised, Event.noted, true),
    ("dana", inquiry_row(:booked(2)), Event.confirmed(2), true),
    ("ann", inquiry_row(:closed), Event.closed, false),
  )
  is_saved =
    passes_rules(user_id, :open, now: now, (db, tx) => db.save(edit tx, "1", changed, event))
  expect is_saved == (is_in_time or not needs_time)
}

test "a date that has passed doesn't come in with a new inquiry, or behind a later version" {
  (clock, is_in_time) = each(("2027-09-19T11:59:59Z", true), ("2027-09-19T12:00:00Z", false))
  var twice_revised = inquiry_row(:open)
  twice_revised.versions.append(versions_of([barn(), Terms { ..barn(), date: day("2028-01-01") }]))
  (id, changed) =
    each(("2", Inquiry { ..inquiry_row(:open), deciders: [hugo()] }), ("1", twice_revised))
  is_saved = passes_rules("ann", :open, now: time.parse(clock) else never, (db, tx) => {
    db.save(edit tx, id, changed, :noted)
  })

  expect is_saved == is_in_time
}

test "only a director confirms, unbooks or hands over" {
  user_id = each("ann", "bo", "dana")
  is_director = user_id == "dana"
  expect may_edit(user_id, it => { it.status = :booked(2) }) == is_director
  expect may_edit(user_id, status: :booked(2), it => { it.status = :open }) == is_director
  expect may_edit(user_id, it => { it.planner_id = "bo" }) == is_director
}

test "only its planner or a director closes or reopens it" {
  user_id = each("ann", "bo", "dana")
  expect may_edit(user_id, it => { it.status = :closed }) == (user_id != "bo")
  expect may_edit(user_id, status: :closed, it => { it.status = :open }) == (user_id != "bo")
}

test "an inquiry is booked, closed or reopened only as the history says" {
  (was, now, right_event) = each(
    (Status.open, Status.booked(2), Event.confirmed(2)),
    (Status.booked(2), Status.open, Event.unbooked),
    (Status.open, Status.closed, Event.closed),
    (Status.closed, Status.open, Event.reopened),
  )
  for event in status_events + [Event.noted] {
    is_saved = passes_rules("dana", was, (db, tx) => db.save(edit tx, "1", inquiry_row(now), event))
    expect is_saved == (event == right_event)
  }
}

test "a booking is of the current version, which everyone agrees to" {
  expect not may_edit("dana", it => { it.status = :booked(1) })

  booked = inquiry_row(:booked(2))
  expect changes.is_soundly_booked(booked)
  expect not changes.is_soundly_booked(Inquiry { ..booked, deciders: [] })

  leo = Decider { id: "l", name: "Leo", relation: "", say: Say { topics: [:price] }.agreeing_to(1) }
  expect not changes.is_soundly_booked(Inquiry { ..booked, deciders: booked.deciders + [leo] })

  var refused = copy booked
  refused.deciders[0].say.open_noes.push(No { ..no_to_price(), topics: [:date] })
  expect not changes.is_soundly_booked(refused)
}

test "each change to an inquiry adds to its history" {
  recorded_under = each("1", "2")
  is_saved = passes_rules("ann", :open, (db, tx) => {
    db.inquiries.put("1", Inquiry { ..inquiry_row(:open), title: "Ours" })
    db.record(edit tx, recorded_under, :retitled("Ours"))
  })

  expect is_saved == (recorded_under == "1")
}

test "the history is signed, and never rewritten" {
  expect is_allowed("bo", db => db.history.put(("1", "second"), entry_by("bo")))
  expect not is_allowed("bo", db => db.history.put(("1", "second"), entry_by("ann")))
  expect not is_allowed("dana", db => db.history.put(("1", "first"), entry_by("dana")))
  expect not is_allowed(each("ann", "dana"), db => db.history.remove(("1", "first")))
}

test "a line is signed with its author's own name and role" {
  signature: Signature? = each(
    none,
    some(Signature { name: "dana", is_director: false }),
    some(Signature { name: "bo", is_director: true }),
  )
  forged = Entry { ..entry_by("bo"), signature }
  expect not is_allowed("bo", db => db.history.put(("1", "second"), forged))
}

test "a line can't be backdated" {
  later = Moment.epoch() + 1h
  expect passes_rules("bo", :open, now: later, (db, tx) => db.record(edit tx, "1", :noted))
  expect not passes_rules("bo", :open, now: later, (db, _) => {
    db.history.put(("1", "second"), entry_by("bo"))
  })
}

test "nobody floods an inquiry's history, with lines of any kind" {
  // Ann has one line there already, which doesn't count against Bo.
  (user_id, count) = (each("ann", "bo"), each(999, 1_000, 1_001))
  event = each(Event.noted, :closed, :proposed(3, [:price]))
  is_saved = passes_rules(user_id, :open, (db, tx) => {
    for _ in 0..count { db.record(edit tx, "1", event) }
  })

  expect is_saved == (count <= if user_id == "ann" { 999 } else { 1_000 })
}

test "only its planner or a director changes contact details" {
  (user_id, row) = (each("ann", "bo", "dana"), Private("1", SavedContact { phone: "555 0142" }))
  expect is_allowed(user_id, db => db.contacts.put(("1", "m"), row)) == (user_id != "bo")
}

test "someone who is taken off leaves no contact details" {
  is_erased = each(true, false)
  is_saved = passes_rules("ann", :open, (db, tx) => {
    if not is_erased { db.contacts.put(("1", "m"), Private("1", SavedContact {})) }
    db.save(edit tx, "1", Inquiry { ..inquiry_row(:open), deciders: [] }, :removed("Mia"))
  })

  expect is_saved == is_erased
}

// Dana has invited Zed. Eve, who is a director too, then makes the edit, given their two ids.
fn may_edit_team(make_edit: fn(edit State, edit saved_state.Tx, Str, Str)) -> Bool {
  var before = State {}, tx = saved_state.fake_tx("eve", Moment.epoch(), Role.director.rank())
  (dana, zed) = (add_invitee(edit tx, "dana"), add_invitee(edit tx, "zed"))
  members.set_role(edit tx, dana, Role.director.rank(), members.allowed_by_app(), database)
  before.invitations.insert(zed, dana)

  var after = copy before
  make_edit(edit after, edit tx, dana, zed)
  saved_state.run_rules(before, after, edit tx)
  tx.broken_rule is none
}

fn add_invitee(edit tx: saved_state.Tx, name: Str) -> Text {
  members.add_account(edit tx, "{name}@example.com", members.no_password(), database).id
}

test "an invitation is on record as its sender's" {
  expect may_edit_team((_, _, _, _) => {})
  expect not may_edit_team((db, _, _, zed) => db.invitations.remove(zed))
  expect not may_edit_team((db, tx, _, _) => db.names.put(add_invitee(edit tx, "yul"), "Yul"))
  expect not may_edit_team(
    (db, tx, dana, _) => db.invitations.put(add_invitee(edit tx, "yul"), dana)
  )
}

test "an invitation lasts only while its sender is a director" {
  (is_disabled, is_ended) = (each(true, false), each(true, false))
  is_saved = may_edit_team((db, tx, dana, zed) => {
    if is_disabled {
      members.disable(edit tx, dana, members.allowed_by_app(), database)
    } else {
      members.set_role(edit tx, dana, Role.planner.rank(), members.allowed_by_app(), database)
    }

    if is_ended {
      members.withdraw_invitation(edit tx, zed, members.allowed_by_app(), database)
      db.invitations.remove(zed)
    }
  })

  expect is_saved == is_ended
}
