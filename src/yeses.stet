// Logging who agreed to which version.
import calls { Seen }
import server/backend { Tx, User }
import ../share/terms { Topic }
import ./access
import ./agreement { Say, Version }
import ./deciders { changes_only, position_as_seen, Shown }
import ./events { Channel }
import ./inquiry { Decider, Note }
import ./state { State }

// The planner names the version, so a revision that crosses with this can't be given the yes.
export mutation log(
  user: User,
  edit db: State,
  edit tx: Tx,
  id: Text,
  seen: Seen<Shown>,
  version: Int,
  channel: Channel,
  note: Note = "",
) {
  // The yes goes to the person that the planner saw, for that version and the topics on screen.
  claim if succeeds {
    db.inquiries.row(id) is some(after) and any one in after.deciders {
      one.id == seen.value.id
        and one.say.yes is some(given)
        and given.version == version
        and given.topics == seen.value.topics
    }
  }

  claim if succeeds { changes_only(old db, db, id, seen.value.id) }

  var saved = access.inquiry_to(db, user, id, :revise)
  at = position_as_seen(saved, seen)
  person = copy saved.deciders[at]
  check_is_news(person, version, saved.versions)
  saved.deciders[at] = person.with_say(person.say.agreeing_to(version), saved.versions)
  prove Channel.all.has(channel)  // The store's rule looks for this line under each channel.
  db.save(edit tx, id, saved, :agreed(person.name, version, channel), note)
}

fn check_is_news(person: Decider, version: Int, versions: [Version]) {
  // The rules would all hold if every yes were refused. A first yes, a newer one, or one that
  // answers a no, is only refused for being to a version before one that they've said no to.
  spec is_since_noes = every no in person.say.noes() { no.version <= version }
  spec last_agreed = person.say.yes?.version else 0
  claim if is_since_noes and 1 <= version <= versions.size {
    if last_agreed < version or (last_agreed == version and not person.say.open_noes.is_empty()) {
      succeeds
    }
  }

  claim if succeeds {
    is_since_noes and (person.say.yes?.version else 1) <= version <= versions.size
  }

  // A second yes to one version is only refused if it would make no difference to their list.
  claim if fails and is_since_noes and 1 <= version <= versions.size and version == last_agreed {
    every topic: Topic {
      person.say.agreeing_to(version).reason_to_ask(versions, topic)
        == person.say.reason_to_ask(versions, topic)
    }
  }

  if not 1 <= version <= versions.size {
    fail calls.invalid("There's no version {version} to agree to.")
  }

  if person.say.noes().last_where(no => no.version > version) is some(no) {
    fail calls.invalid("{person.name} said no to version {no.version}, which is later.")
  }

  yes = person.say.yes else return
  if version < yes.version {
    fail calls.invalid("{person.name} has agreed to version {yes.version}, which is later.")
  }

  // Someone who has gained a topic, or has since said no, says yes to the same version again.
  covers_more = person.say.topics.any(topic => not yes.topics.has(topic))
  if version == yes.version and not covers_more and person.say.open_noes.is_empty() {
    fail calls.invalid("{person.name}'s yes to version {version} is already logged.")
  }
}

// For someone who has changed their mind, or a yes that was logged by mistake.
export mutation take_back(
  user: User,
  edit db: State,
  edit tx: Tx,
  id: Text,
  seen: Seen<Shown>,
  note: Note = "",
) {
  claim if succeeds {
    db.inquiries.row(id) is some(after)
      and any one in after.deciders { one.id == seen.value.id and one.say.yes is none }
  }

  claim if succeeds { changes_only(old db, db, id, seen.value.id) }

  var saved = access.inquiry_to(db, user, id, :revise)
  at = position_as_seen(saved, seen)
  person = copy saved.deciders[at]
  yes = person.say.yes else fail calls.invalid("{person.name} has no yes to take back.")
  saved.deciders[at] = person.with_say(Say { ..person.say, yes: none }, saved.versions)
  db.save(edit tx, id, saved, :took_back(person.name, yes.version), note)
}
