// Whether a person's yes still stands, and what they need to hear if it doesn't. That's always
// worked out from the versions, so there's no flag that a revision could forget to clear.
import ../share/terms { Terms, Topic }

// Versions are numbered from 1, by their place in an inquiry's list.
pub data Version { terms: Terms, note: Text, proposed_at: Moment }

// `topics` is what the person had a say in when it was logged.
pub data Yes { version: Int, topics: List<Topic> }

pub type Topics = List<Topic> where not it.is_empty(), "Choose at least one topic."

// A refusal of what one version had in these topics. `terms` is that version's.
pub data No { id: Text, version: Int, terms: Terms, topics: Topics, reason: Text }

// Whether any topic that it names has the value that was refused, whatever it had in between.
pub fn No.stands(self, versions: [Version]) -> Bool {
  claim result
    == (versions.size >= 1 and any topic: Topic {
      @topics.has(topic) and not versions[versions.size - 1].terms.differs(@terms, topic)
    })

  current = versions.last() else return false
  @topics.any(topic => not current.terms.differs(@terms, topic))
}

// What one person decides on, their latest yes, and their noes.
pub data Say {
  topics: Topics,
  yes: Yes? = none,

  // What they had a say in as each version was proposed, from the first until their topics last
  // changed. They've had `topics` for every version since.
  past_topics: List<List<Topic>> = [],

  // Both are oldest first. A no is open until a yes of theirs is next logged.
  open_noes: List<No> = [],
  answered_noes: List<No> = [],
}

pub fn Say.noes(self) -> List<No> { @answered_noes + @open_noes }

// Why someone has to be asked about a topic. `said_no` is for one that only an open no puts there.
pub type Reason = no_yes | new_say | changed | changed_back | said_no

pub fn terms_of(versions: [Version], number: Int) -> Terms? {
  if 1 <= number <= versions.size { versions[number - 1].terms } else { none }
}

// Someone who is added now had no say in the versions so far.
pub fn Say.joining(topics: Topics, versions: [Version]) -> Say {
  claim result.topics == topics and result.yes is none
  claim result.open_noes.is_empty() and result.answered_noes.is_empty()
  claim every index in 0..versions.size {
    every topic: Topic { not result.had_say(index, topic) }
  }

  Say { topics, past_topics: List.filled(versions.size, List<Topic>()) }
}

// Whether the topic was theirs when `versions[index]` was proposed.
pub fn Say.had_say(self, index: Size, topic: Topic) -> Bool {
  if index < @past_topics.size { @past_topics[index].has(topic) } else { @topics.has(topic) }
}

// Returns none if they needn't hear about this topic.
pub fn Say.reason_to_ask(self, versions: [Version], topic: Topic) -> Reason? {
  // An open no keeps its topics on their list, and makes no other difference to it.
  claim if @gap_in_yes(versions, topic) is some(gap) {
    result == gap
  } else {
    result
      == if any no in @open_noes { no.topics.has(topic) } { some(Reason.said_no) } else { none }
  }

  if @gap_in_yes(versions, topic) is some(gap) { return gap }
  if @open_noes.any(no => no.topics.has(topic)) { :said_no } else { none }
}

pub fn Say.is_on_list(self, versions: [Version], topic: Topic) -> Bool {
  @reason_to_ask(versions, topic) is not none
}

// Why they'd have to hear about this topic, if they had no open no.
fn Say.gap_in_yes(self, versions: [Version], topic: Topic) -> Reason? {
  claim result != some(Reason.said_no)
  claim if @yes is some(given) and 1 <= given.version <= versions.size {
    // They hear about each topic that has changed while theirs, and each that's new to them.
    (result is not none)
      == (changed_while_theirs(self, versions, given.version, topic)
        or is_new_to_them(self, versions, given, topic))
  } else {
    // With no yes to one of these versions, they hear about all their topics and no others.
    result == if @topics.has(topic) { some(Reason.no_yes) } else { none }
  }

  // "Newly theirs" is said of just the topics that their yes didn't cover.
  claim if @yes is some(given) and 1 <= given.version <= versions.size {
    result != some(Reason.no_yes)
      and (result == some(Reason.new_say)) == (@topics.has(topic) and not given.topics.has(topic))
  }

  // "Changed" and "changed back" are true of the version that they agreed to and the current one.
  claim if result is some(:changed | :changed_back) {
    @yes is some(given)
      and 1 <= given.version <= versions.size
      and (result == some(Reason.changed))
        == versions[versions.size - 1].terms.differs(versions[given.version - 1].terms, topic)
  }

  has_say = @topics.has(topic)
  (some(yes), some(agreed), some(current)) = (
    @yes,
    terms_of(versions, @yes?.version else 0),
    versions.last(),
  ) else return if has_say { :no_yes } else { none }

  if has_say and not yes.topics.has(topic) { return :new_say }

  for index in yes.version..versions.size {
    is_changed = versions[index].terms.differs(versions[index - 1].terms, topic)
    if is_changed and (has_say or @had_say(index, topic)) {
      return if current.terms.differs(agreed, topic) { :changed } else { :changed_back }
    }
  }

  none
}

// Whether a revision since that version changed the topic at a time when they had a say in it.
pub spec fn changed_while_theirs(say: Say, versions: [Version], since: Int, topic: Topic) -> Bool {
  any index in 1..versions.size {
    index >= since
      and say.had_say(index, topic)
      and versions[index].terms.differs(versions[index - 1].terms, topic)
  }
}

// Whether they've gained the topic since their yes, or have it back after it changed without them.
pub spec fn is_new_to_them(say: Say, versions: [Version], yes: Yes, topic: Topic) -> Bool {
  say.topics.has(topic)
    and (not yes.topics.has(topic) or any index in 1..versions.size {
      index >= yes.version
        and not say.had_say(index, topic)
        and versions[index].terms.differs(versions[index - 1].terms, topic)
    })
}

// Whether their yes stands for the current version, so that there's nothing to ask them.
pub fn Say.agrees(self, versions: [Version]) -> Bool {
  claim result == every topic: Topic { @reason_to_ask(versions, topic) is none }

  // Someone with an open no never counts as agreeing.
  claim if result { @open_noes.is_empty() }

  // Nobody counts as agreeing to something that they didn't say yes to.
  claim if result {
    @yes is some(yes) and 1 <= yes.version <= versions.size and every topic in @topics {
      yes.topics.has(topic)
        and not versions[versions.size - 1].terms.differs(versions[yes.version - 1].terms, topic)
    }
  }

  Topic.all.all(topic => @reason_to_ask(versions, topic) is none)
}

// A yes answers all their noes, whether or not it stands.
pub fn Say.agreeing_to(self, version: Int) -> Say {
  Say { ..self, yes: Yes { version, topics: @topics }, open_noes: [], answered_noes: @noes() }
}

// A yes that didn't stand is kept, so that their list still shows what has changed since.
pub fn Say.refusing(self, no: No, versions: [Version]) -> Say {
  yes: Yes? = if @agrees(versions) { none } else { @yes }
  Say { ..self, yes, open_noes: @open_noes + [no] }
}

pub fn Say.with_topics(self, topics: Topics, versions: [Version]) -> Say {
  // Their yes and noes stay as they were, and so does what they had a say in at each version.
  claim result.topics == topics and result.yes == @yes
  claim result.open_noes == @open_noes and result.answered_noes == @answered_noes
  claim every index in 0..versions.size {
    every topic: Topic { result.had_say(index, topic) == @had_say(index, topic) }
  }

  // A yes that a revision has ended can't be brought back by changing their say.
  claim if @yes is some(given) {
    if any topic: Topic { changed_while_theirs(self, versions, given.version, topic) } {
      not result.agrees(versions)
    }
  }

  past_topics =
    List.filled_by(versions.size, index => { Topic.all.filter(topic => @had_say(index, topic)) })

  Say { ..self, topics, past_topics }
}

// Changing someone's topics by mistake, and then changing them back, makes no difference to them.
pub proof fn a_slip_can_be_undone(say: Say, mistaken: Topics, versions: [Version], topic: Topic) {
  claim say
      .with_topics(mistaken, versions)
      .with_topics(say.topics, versions)
      .reason_to_ask(versions, topic)
    == say.reason_to_ask(versions, topic)
}

// The brief's main rule: a yes survives a revision exactly when none of that person's topics
// changed. So no revision brings back a yes that has lapsed.
pub proof fn survives_revision(say: Say, before: [Version], after: [Version]) {
  require before.size >= 1 and after.size == before.size + 1
  require every i in 0..before.size { after[i] == before[i] }
  require if say.yes is some(yes) { yes.version <= before.size }
  require say.past_topics.size <= before.size

  claim say.agrees(after)
    == (say.agrees(before) and every topic in say.topics {
      not after[before.size].terms.differs(before[before.size - 1].terms, topic)
    })
}

// The claims above go by `had_say` for what was "theirs", so this one doesn't. Once a revision has
// changed a topic of theirs, they hear about it, whatever their topics are changed to.
pub proof fn a_change_cant_be_hidden(
  say: Say,
  versions: [Version],
  topic: Topic,
  later_topics: Topics,
) {
  // Their yes and their topics are from before the last revision.
  require say.yes is some(yes) and 1 <= yes.version < versions.size
  require say.past_topics.size < versions.size

  require say.topics.has(topic)
  require versions[versions.size - 1].terms.differs(versions[versions.size - 2].terms, topic)

  claim say.with_topics(later_topics, versions).reason_to_ask(versions, topic) is not none
}

// A revision counts as theirs just the topics that they have as it's made. `State.rules` then keeps
// that from being rewritten.
pub proof fn a_revision_goes_by_their_present_topics(say: Say, versions: [Version], topic: Topic) {
  require say.past_topics.size <= versions.size

  claim say.had_say(versions.size, topic) == say.topics.has(topic)
}

// Asking someone is always enough.
pub proof fn a_yes_to_the_current_version_stands(say: Say, versions: [Version]) {
  require versions.size >= 1

  claim say.agreeing_to(versions.size).agrees(versions)
}

// A no takes back a yes that stood and keeps one that didn't. Either way, they're left to ask.
pub proof fn a_no_leaves_them_to_ask(say: Say, no: No, versions: [Version]) {
  claim say.refusing(no, versions).yes == if say.agrees(versions) { none } else { say.yes }
  claim not say.refusing(no, versions).agrees(versions)
}
