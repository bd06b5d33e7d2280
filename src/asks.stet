// Logging who has been asked, and when they should reply by.
import calls { Seen }
import time
import server/backend { Tx, User }
import ../share/terms { Topic }
import ./access
import ./deciders { changes_only, position_as_seen, Shown }
import ./events { Channel, Event }
import ./inquiry { has_passed, Note }
import ./proposals { terms_if_current }
import ./rules { is_logged }
import ./state { State }
import ./waiting { Ask }

// This replaces any earlier ask of theirs.
export mutation log(
  user: User,
  edit db: State,
  edit tx: Tx,
  id: Text,
  seen: Seen<Shown>,
  version: Int,
  reply_by: time.Date,
  channel: Channel,
  note: Note = "",
) {
  // The person that the planner saw then owes a reply by that day, about their list in that
  // version.
  claim if succeeds {
    db.inquiries.row(id) is some(after)
      and after.versions.size == version
      and any one in after.deciders {
        one.id == seen.value.id
          and one.reply_by(after.versions) == reply_by
          and one.ask is some(ask)
          and every topic in ask.topics { one.say.is_on_list(after.versions, topic) }
      }
  }

  claim if succeeds { changes_only(old db, db, id, seen.value.id) }

  var saved = access.inquiry_to(db, user, id, :revise)
  offered = terms_if_current(saved, version)
  at = position_as_seen(saved, seen)
  person = copy saved.deciders[at]
  if person.say.agrees(saved.versions) {
    fail calls.invalid("{person.name}'s yes stands, so there's nothing to ask.")
  }

  if reply_by >= offered.date {
    fail calls.invalid("Choose a day before the wedding.", field: "reply_by")
  }

  if has_passed(reply_by, tx.now) {
    fail calls.invalid("That day has already passed.", field: "reply_by")
  }

  topics = Topic.all.filter(topic => person.say.is_on_list(saved.versions, topic))
  saved.deciders[at].ask = Ask { version, topics, reply_by }
  event = Event.asked(person.name, version, reply_by, channel)
  db.save(edit tx, id, saved, event, note)

  // The store's rule looks for this line among the new ones, under each channel.
  prove Channel.all.has(channel)
  prove is_logged(old db, db, id, event)
}
