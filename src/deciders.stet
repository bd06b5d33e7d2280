// Recording an inquiry's decision makers, and what each has a say in.
import calls { Edit, Seen }
import unicode
import server/backend { Tx, User }
import ../share/terms { Topic }
import ./access
import ./agreement { Say, Topics }
import ./events { Event }
import ./inquiry { Decider, Inquiry, Name, Objector, Relation }
import ./names { check_legible, is_same_name }
import ./state { State }

// What a planner types about someone.
pub data Profile { name: Name, relation: Relation = "", topics: Topics }

// Someone as a planner saw them, when they logged something for them or took them off.
pub data Shown {
  id: Text,
  name: Text,
  topics: List<Topic>,
  yes_version: Int?,
  latest_open_no: Text?,  // Its id. Only the latest can be taken back, so this stands for them all.
}

pub fn Shown.new(person: Decider) -> Shown {
  Shown {
    id: person.id,
    name: person.name,
    topics: person.say.topics,
    yes_version: person.say.yes?.version,
    latest_open_no: person.say.open_noes.last()?.id,
  }
}

pub fn profile_of(person: Decider) -> Profile {
  Profile { name: person.name, relation: person.relation, topics: person.say.topics }
}

export mutation add(user: User, edit db: State, edit tx: Tx, id: Text, profile: Profile) {
  var saved = access.inquiry_to(db, user, id, :revise)
  Profile { name, relation, topics } = tidied(profile)
  check_legible(name, field: "name")
  check_name_is_free(saved, name)
  person_id = tx.new_id()
  if saved.deciders.any(person => person.id == person_id) { panic("no id is given out twice") }

  say = Say.joining(topics, saved.versions)
  saved.deciders.push(Decider { id: person_id, name, relation, say })
  db.save(edit tx, id, saved, :added(name, topics))
}

export mutation update(
  user: User,
  edit db: State,
  edit tx: Tx,
  id: Text,
  person_id: Text,
  change: Edit<Profile>,
) -> Profile {
  claim if succeeds { changes_only(old db, db, id, person_id) }

  var saved = access.inquiry_to(db, user, id, :revise)
  at = position_of(saved, person_id)
  was = profile_of(saved.deciders[at])
  now = tidied(change.over(was))
  if now == was { return now }
  if now.name != was.name { check_legible(now.name, field: "name") }
  if not is_same_name(now.name, was.name) { check_name_is_free(saved, now.name) }

  spec earlier = was
  say = saved.deciders[at].say.with_topics(now.topics, saved.versions)
  person = saved.deciders[at].with_say(say, saved.versions)
  saved.deciders[at] = Decider { ..person, name: now.name, relation: now.relation }
  prove saved.deciders[at].say.past_topics.size == saved.versions.size

  // A new relation alone is saved as `events.details_updated`. With a new name or new topics, it
  // has no line of its own.
  correction = Event.corrected(was.name, now.name)
  has_new_say = now.topics != was.topics
  if has_new_say and now.name != was.name { db.record(edit tx, id, correction) }
  event = if has_new_say { Event.say_changed(now.name, now.topics) } else { correction }
  db.save(edit tx, id, saved, event)

  // The store's rule about people looks for these lines among the new ones.
  prove now.name == earlier.name or adds_line(old db, db, id, :corrected(earlier.name, now.name))
  prove now.topics == earlier.topics
    or adds_line(old db, db, id, :say_changed(now.name, now.topics))
  now
}

spec fn adds_line(before: State, after: State, id: Text, event: Event) -> Bool {
  any line_id: Text {
    before.history.row((id, line_id)) is none and after.history.row((id, line_id))?.event == event
  }
}

export mutation remove(user: User, edit db: State, edit tx: Tx, id: Text, seen: Seen<Shown>) {
  var saved = access.inquiry_to(db, user, id, :revise)
  person = saved.deciders.remove(position_as_seen(saved, seen))
  if saved.deciders.any(other => other.id == person.id) { panic("no id is given out twice") }

  noes = person.say.noes()
  if not noes.is_empty() {
    saved.objectors_taken_off.push(Objector { name: person.name, noes })
  }

  db.contacts.remove((id, person.id))
  db.save(edit tx, id, saved, :removed(person.name))
}

// Whether everyone else on the inquiry is as they were, and so are its versions.
pub spec fn changes_only(before: State, after: State, id: Text, person_id: Text) -> Bool {
  before.inquiries.row(id) is some(was)
    and after.inquiries.row(id) is some(now)
    and now.versions == was.versions
    and now.deciders.size == was.deciders.size
    and every at in 0..was.deciders.size {
      was.deciders[at].id == person_id or now.deciders[at] == was.deciders[at]
    }
}

// Refuses if they've changed since the planner saw them.
pub fn position_as_seen(saved: Inquiry, seen: Seen<Shown>) -> Size {
  at = position_of(saved, seen.value.id)
  seen.check_unchanged(Shown(saved.deciders[at]))
  at
}

pub fn position_of(saved: Inquiry, person_id: Str) -> Size {
  saved.deciders.find_where(person => person.id == person_id)
    else fail calls.not_found("That person is no longer on this inquiry.")
}

// Trims the name, and lists the topics in their usual order, once each.
fn tidied(profile: Profile) -> Profile {
  Profile { ..profile, name: trimmed(profile.name), topics: in_order(profile.topics) }
}

pub fn in_order(topics: Topics) -> Topics {
  Topics.of(Topic.all.filter(topic => topics.has(topic)))
    else panic("it has the same topics, so it isn't empty")
}

pub fn trimmed(name: Name) -> Name { Name.of(unicode.trim(name)) else name }

// With two people of one name, a yes could be logged for the wrong one.
fn check_name_is_free(saved: Inquiry, name: Str) {
  if saved.deciders.any(person => is_same_name(person.name, name)) { fail name_clash("name") }
}

pub fn name_clash(field: Str) -> calls.CallError {
  calls.invalid(
    "Someone on this inquiry has that name. Add a surname to tell them apart.",
    field: field,
  )
}
