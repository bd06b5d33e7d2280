// Where one decision maker stands, as the screens show it.
import ../share/terms { Terms, Topic }
import ./agreement { Reason, Say, terms_of, Version }
import ./deciders { Profile, profile_of, Shown }
import ./inquiry { Decider }

// Something that a person needs to hear. If it has changed, `was` has what they agreed to, and if
// it has changed back, what it was for a while.
pub data Point { key topic: Topic, reason: Reason, was: Terms?, now: Terms }

pub data Person { shown: Shown, profile: Profile, agrees: Bool, points: List<Point> }

pub fn Person.new(person: Decider, versions: [Version]) -> Person {
  Person {
    shown: Shown(person),
    profile: profile_of(person),
    agrees: person.say.agrees(versions),
    points: Topic.all.filter_map(topic => point_about(topic, person.say, versions)),
  }
}

fn point_about(topic: Topic, say: Say, versions: [Version]) -> Point? {
  now = try versions.last()?.terms
  reason = try say.reason_to_ask(versions, topic)
  agreed_to = say.yes?.version else 0
  was = match reason {
    :no_yes | :new_say => none
    :changed => terms_of(versions, agreed_to)
    :changed_back => versions[agreed_to..].last_where(it => it.terms.differs(now, topic))?.terms
  }

  Point { topic, reason, was, now }
}
