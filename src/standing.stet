// Where one decision maker stands, as the screens show it.
import server/backend { User }
import ../share/terms { Terms, Topic }
import ./agreement { No, Reason, Say, terms_of, Version }
import ./contacts { Contact, contact_of }
import ./deciders { Profile, profile_of, Shown }
import ./inquiry { Asked, Inquiry }
import ./state { State }

// Something that a person needs to hear. If it has changed, `was` has what they agreed to, and if
// it has changed back, what it was for a while.
pub data Point { key topic: Topic, reason: Reason, was: Terms?, now: Terms }

// `terms` is what the refused version had.
pub data OpenNo {
  key id: Text,
  version: Int,
  terms: Terms,
  topics: List<Topic>,
  reason: Text,
  stands: Bool,
}

// A decision maker. `contact` is none for a user who may not see it.
pub data Person {
  shown: Shown,
  profile: Profile,
  contact: Contact?,
  agrees: Bool,
  points: List<Point>,
  noes: List<OpenNo>,  // oldest first
  asked: Asked?,
}

pub fn people_of(db: State, user: User, now: Moment, id: Str, saved: Inquiry) -> List<Person> {
  claim are_true_of(result, saved)

  saved.deciders.map(person => Person {
    shown: Shown(person),
    profile: profile_of(person),
    contact: contact_of(db, user, id, person.id),
    agrees: person.say.agrees(saved.versions),
    points: points_for(person.say, saved.versions),
    noes: noes_of(person.say, saved.versions),
    asked: person.asked(saved.versions, now),
  })
}

fn noes_of(say: Say, versions: [Version]) -> List<OpenNo> {
  claim are_their_noes(result, say.open_noes, versions)

  say.open_noes.map(no => {
    No { id, version, terms, topics, reason } = no
    OpenNo { id, version, terms, topics, reason, stands: no.stands(versions) }
  })
}

fn points_for(say: Say, versions: [Version]) -> List<Point> {
  claim is_their_list(result, say, versions)

  Topic.all.filter_map(topic => point_about(topic, say, versions))
}

fn point_about(topic: Topic, say: Say, versions: [Version]) -> Point? {
  claim (result is none) == (versions.is_empty() or say.reason_to_ask(versions, topic) is none)
  claim if result is some(point) { point.topic == topic and is_true(point, say, versions) }

  now = try versions.last()?.terms
  reason = try say.reason_to_ask(versions, topic)
  agreed_to = say.yes?.version else 0
  was = match reason {
    :no_yes | :new_say | :said_no => none
    :changed => terms_of(versions, agreed_to)
    :changed_back => versions[agreed_to..].last_where(it => it.terms.differs(now, topic))?.terms
  }

  Point { topic, reason, was, now }
}

// Each decision maker is shown, under their own name, with their own yes, list, noes and ask.
pub spec fn are_true_of(people: [Person], saved: Inquiry) -> Bool {
  people.size == saved.deciders.size and every at in 0..people.size {
    people[at].shown.id == saved.deciders[at].id
      and people[at].profile.name == saved.deciders[at].name
      and people[at].profile.topics == saved.deciders[at].say.topics
      and people[at].shown.yes_version == saved.deciders[at].say.yes?.version
      and people[at].agrees == saved.deciders[at].say.agrees(saved.versions)
      and is_their_list(people[at].points, saved.deciders[at].say, saved.versions)
      and are_their_noes(people[at].noes, saved.deciders[at].say.open_noes, saved.versions)
      and people[at].asked?.reply_by() == saved.deciders[at].reply_by(saved.versions)
  }
}

spec fn are_their_noes(shown: [OpenNo], noes: [No], versions: [Version]) -> Bool {
  shown.size == noes.size and every at in 0..noes.size {
    shown[at].version == noes[at].version
      and shown[at].terms == noes[at].terms
      and shown[at].topics == noes[at].topics
      and shown[at].reason == noes[at].reason
      and shown[at].stands == noes[at].stands(versions)
  }
}

// Given a proposal, the list has each topic that they have to hear about, once, and nothing false.
spec fn is_their_list(points: [Point], say: Say, versions: [Version]) -> Bool {
  has_no_repeat = every one in 0..points.size {
    every other in 0..one { points[one].topic != points[other].topic }
  }

  has_no_repeat
    and (every point in points { is_true(point, say, versions) })
    and every topic: Topic {
      if not versions.is_empty() and say.reason_to_ask(versions, topic) is not none {
        any point in points { point.topic == topic }
      }
    }
}

spec fn is_true(point: Point, say: Say, versions: [Version]) -> Bool {
  agreed_to = say.yes?.version else 0
  has_true_past = match point.reason {
    :no_yes | :new_say | :said_no => point.was is none

    // The old value is from the version that they said yes to, and isn't the new one.
    :changed => 1 <= agreed_to <= versions.size
      and point.was == versions[agreed_to - 1].terms
      and point.now.differs(versions[agreed_to - 1].terms, point.topic)

    // It's as it was at their yes, and the value that it had for a while was proposed since.
    :changed_back => 1 <= agreed_to <= versions.size
      and not point.now.differs(versions[agreed_to - 1].terms, point.topic)
      and any index in agreed_to..versions.size {
        point.was == versions[index].terms and versions[index].terms.differs(point.now, point.topic)
      }
  }

  not versions.is_empty()
    and point.now == versions[versions.size - 1].terms
    and say.reason_to_ask(versions, point.topic) == point.reason
    and has_true_past
}
