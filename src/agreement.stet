// Whether a person's yes still stands, and what they need to hear if it doesn't. That's always
// worked out from the versions, so there's no flag that a revision could forget to clear.
import ../share/terms { Terms, Topic }

// Versions are numbered from 1, by their place in an inquiry's list.
pub data Version { terms: Terms, note: Text, proposed_at: Moment }

pub data Yes {
  version: Int,
  topics: List<Topic>,  // What the person had a say in when they agreed.

  // The topics that had ended this yes by the time that their say was changed. Taking such a topic
  // away from them doesn't bring the yes back.
  lapsed_over: List<Topic> = [],
}

pub type Topics = List<Topic> where not it.is_empty(), "Choose at least one topic."

// What one person decides on, and their latest yes.
pub data Say { topics: Topics, yes: Yes? = none }

// Why someone has to be asked about a topic.
pub type Reason = no_yes | new_say | changed | changed_back

pub fn terms_of(versions: [Version], number: Int) -> Terms? {
  if 1 <= number <= versions.size { versions[number - 1].terms } else { none }
}

// Whether any version after this one is different in the topic, even if a later one went back.
fn was_revised_after(versions: [Version], number: Int, topic: Topic) -> Bool {
  agreed = terms_of(versions, number) else return false
  versions[number..].any(later => later.terms.differs(agreed, topic))
}

// Returns none if they needn't hear about this topic.
pub fn Say.reason_to_ask(self, versions: [Version], topic: Topic) -> Reason? {
  // With no yes, they hear about all their topics and no others.
  claim if @yes is none {
    result == if @topics.has(topic) { some(Reason.no_yes) } else { none }
  }

  claim if @yes is some(given) and 1 <= given.version <= versions.size {
    // They hear about each topic of theirs that's new to them or has moved, and one that had
    // already ended their yes.
    (result is not none)
      == (given.lapsed_over.has(topic)
        or (@topics.has(topic)
          and not (given.topics.has(topic) and has_held(versions, given.version, topic))))
  }

  // "Changed" and "changed back" are true of the version that they agreed to and the current one.
  claim if result is some(:changed | :changed_back) {
    @yes is some(given)
      and 1 <= given.version <= versions.size
      and (result == some(Reason.changed))
        == versions[versions.size - 1].terms.differs(versions[given.version - 1].terms, topic)
  }

  has_say = @topics.has(topic)
  (some(yes), some(agreed), some(current)) = (
    @yes,
    terms_of(versions, @yes?.version else 0),
    versions.last(),
  ) else return if has_say { :no_yes } else { none }

  if has_say and not yes.topics.has(topic) { return :new_say }

  has_lapsed =
    yes.lapsed_over.has(topic) or (has_say and was_revised_after(versions, yes.version, topic))
  if not has_lapsed { return none }
  if current.terms.differs(agreed, topic) { :changed } else { :changed_back }
}

spec fn has_held(versions: [Version], number: Int, topic: Topic) -> Bool {
  every later in number..versions.size {
    not versions[later].terms.differs(versions[number - 1].terms, topic)
  }
}

// Whether their yes stands for the current version, so that there's nothing to ask them.
pub fn Say.agrees(self, versions: [Version]) -> Bool {
  claim result == every topic: Topic { @reason_to_ask(versions, topic) is none }

  // Nobody counts as agreeing to something that they didn't say yes to.
  claim if result {
    @yes is some(yes) and 1 <= yes.version <= versions.size and every topic in @topics {
      yes.topics.has(topic)
        and not versions[versions.size - 1].terms.differs(versions[yes.version - 1].terms, topic)
    }
  }

  Topic.all.all(topic => @reason_to_ask(versions, topic) is none)
}

pub fn Say.agreeing_to(self, version: Int) -> Say {
  Say { topics: @topics, yes: Yes { version, topics: @topics } }
}

pub fn Say.with_topics(self, topics: Topics, versions: [Version]) -> Say {
  // A yes that a revision has ended can't be brought back by changing their say.
  claim if @yes is some(given) and 1 <= given.version <= versions.size {
    if not given.lapsed_over.is_empty()
        or any topic in @topics { not has_held(versions, given.version, topic) } {
      not result.agrees(versions)
    }
  }

  // Nor does changing their say give them anything to hear about that didn't happen to them.
  claim result.topics == topics and (result.yes is none) == (@yes is none)
  claim if @yes is some(given) and 1 <= given.version <= versions.size {
    result.yes is some(kept)
      and kept.version == given.version
      and kept.topics == given.topics
      and every topic: Topic {
        kept.lapsed_over.has(topic)
          == (given.lapsed_over.has(topic)
            or (@topics.has(topic) and not has_held(versions, given.version, topic)))
      }
  }

  yes = @yes else return Say { topics }
  lapsed_over = Topic.all.filter(topic => {
    yes.lapsed_over.has(topic)
      or (@topics.has(topic) and was_revised_after(versions, yes.version, topic))
  })

  Say { topics, yes: Yes { ..yes, lapsed_over } }
}

// The brief's main rule: a yes survives a revision exactly when none of that person's topics
// changed. So no revision brings back a yes that has lapsed.
pub proof fn survives_revision(say: Say, before: [Version], after: [Version]) {
  require before.size >= 1 and after.size == before.size + 1
  require every i in 0..before.size { after[i] == before[i] }
  require if say.yes is some(yes) { yes.version <= before.size }

  claim say.agrees(after)
    == (say.agrees(before) and every topic in say.topics {
      not after[before.size].terms.differs(before[before.size - 1].terms, topic)
    })
}

// Asking someone is always enough.
pub proof fn a_yes_to_the_current_version_stands(say: Say, versions: [Version]) {
  require versions.size >= 1

  claim say.agreeing_to(versions.size).agrees(versions)
}
