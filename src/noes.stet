// Logging who said no, and to what.
import calls { Seen }
import server/backend { Tx, User }
import ../share/terms { Topic }
import ./access
import ./agreement { No, Topics }
import ./deciders { changes_only, in_order, position_as_seen, Shown }
import ./events { Channel, Event }
import ./inquiry { Note }
import ./proposals { terms_if_current }
import ./rules { is_logged }
import ./state { State }

// `note` is their reason.
export mutation log(
  user: User,
  edit db: State,
  edit tx: Tx,
  id: Text,
  seen: Seen<Shown>,
  version: Int,
  topics: Topics,
  channel: Channel,
  note: Note = "",
) {
  // The no goes to the person that the planner saw, for the version and the topics that they named.
  claim if succeeds {
    db.inquiries.row(id) is some(after) and any one in after.deciders {
      one.id == seen.value.id
        and one.say.open_noes.last() is some(given)
        and given.version == version
        and every topic: Topic { given.topics.has(topic) == topics.has(topic) }
    }
  }

  claim if succeeds { changes_only(old db, db, id, seen.value.id) }

  var saved = access.inquiry_to(db, user, id, :revise)
  terms = terms_if_current(saved, version)
  at = position_as_seen(saved, seen)
  person = copy saved.deciders[at]
  if topics.first_where(topic => not person.say.topics.has(topic)) is some(topic) {
    fail calls.invalid("{person.name} has no say in {topic.noun}.", field: "topics")
  }

  no = No { id: tx.new_id(), version, terms, topics: in_order(topics), reason: note }
  say = person.say.refusing(no, saved.versions)
  if person.say.yes is some(yes) and say.yes is none {
    db.record(edit tx, id, :took_back(person.name, yes.version))
  }

  saved.deciders[at] = person.with_say(say, saved.versions)
  event = Event.said_no(person.name, version, no.topics, channel)
  db.save(edit tx, id, saved, event, note)

  // The store's rule looks for this line among the new ones, under each channel.
  prove Channel.all.has(channel)
  prove is_logged(old db, db, id, event)
}

// For a no that was logged by mistake. It takes back their latest open one.
export mutation take_back(
  user: User,
  edit db: State,
  edit tx: Tx,
  id: Text,
  seen: Seen<Shown>,
  note: Note = "",
) {
  // Just the no that the planner saw goes, and no yes comes back.
  claim if succeeds {
    (old db).inquiries.row(id) is some(was)
      and db.inquiries.row(id) is some(now)
      and now.deciders.size == was.deciders.size
      and any place in 0..was.deciders.size {
        was.deciders[place].id == seen.value.id
          and was.deciders[place].say.open_noes.last() is some(gone)
          and gone.id == seen.value.latest_open_no
          and now.deciders[place].say.open_noes + [gone] == was.deciders[place].say.open_noes
          and now.deciders[place].say.yes == was.deciders[place].say.yes
      }
  }

  claim if succeeds { changes_only(old db, db, id, seen.value.id) }

  var saved = access.inquiry_to(db, user, id, :revise)
  at = position_as_seen(saved, seen)
  person = copy saved.deciders[at]
  var say = copy person.say
  no = say.open_noes.pop() else fail calls.invalid("{person.name} has no open no to take back.")
  saved.deciders[at] = person.with_say(say, saved.versions)
  db.save(edit tx, id, saved, :took_back_no(person.name, no.version, no.topics), note)
}
