// Where one decision maker stands, as the screens show it.
import server/backend { User }
import ../share/terms { Terms, Topic }
import ./agreement { Reason, Say, terms_of, Version }
import ./contacts { Contact, contact_of }
import ./deciders { Profile, profile_of, Shown }
import ./inquiry { Inquiry }
import ./state { State }

// Something that a person needs to hear. If it has changed, `was` has what they agreed to, and if
// it has changed back, what it was for a while.
pub data Point { key topic: Topic, reason: Reason, was: Terms?, now: Terms }

// `contact` is none for a user who may not see it.
pub data Person {
  shown: Shown,
  profile: Profile,
  contact: Contact?,
  agrees: Bool,
  points: List<Point>,
}

pub fn people_of(db: State, user: User, id: Str, saved: Inquiry) -> List<Person> {
  saved.deciders.map(person => Person {
    shown: Shown(person),
    profile: profile_of(person),
    contact: contact_of(db, user, id, person.id),
    agrees: person.say.agrees(saved.versions),
    points: points_for(person.say, saved.versions),
  })
}

fn points_for(say: Say, versions: [Version]) -> List<Point> {
  Topic.all.filter_map(topic => point_about(topic, say, versions))
}

fn point_about(topic: Topic, say: Say, versions: [Version]) -> Point? {
  now = try versions.last()?.terms
  reason = try say.reason_to_ask(versions, topic)
  agreed_to = say.yes?.version else 0
  was = match reason {
    :no_yes | :new_say => none
    :changed => terms_of(versions, agreed_to)
    :changed_back => versions[agreed_to..].last_where(it => it.terms.differs(now, topic))?.terms
  }

  Point { topic, reason, was, now }
}
