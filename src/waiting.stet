// Whether someone who was asked still owes a reply. As with a yes, what a revision does to an ask
// is worked out from the versions.
import time
import ../share/terms { Topic }
import ./agreement { Say, Version }

// `topics` is what was on their list when they were asked.
pub data Ask { version: Int, topics: List<Topic>, reply_by: time.Date }

// Whether they're left to ask, and this asked them all that they have to hear, as it now is, for a
// reply before the wedding.
pub fn Ask.holds(self, say: Say, versions: [Version]) -> Bool {
  claim result
    == (not say.agrees(versions) and @is_in_time(versions) and every topic: Topic {
      if say.is_on_list(versions, topic) { @covers(versions, topic) }
    })

  not say.agrees(versions)
    and @is_in_time(versions)
    and Topic.all.all(topic => not say.is_on_list(versions, topic) or @covers(versions, topic))
}

// Whether its day is before the wedding in the version that it was about, and in each one since.
fn Ask.is_in_time(self, versions: [Version]) -> Bool {
  claim result == every index in 0..versions.size {
    index + 1 < @version or @reply_by < versions[index].terms.date
  }

  for index, version in versions {
    if index + 1 >= @version and version.terms.date <= @reply_by { return false }
  }

  true
}

// Whether they were asked about this topic, and no revision has changed it since.
pub fn Ask.covers(self, versions: [Version], topic: Topic) -> Bool {
  claim result
    == (@topics.has(topic) and 1 <= @version <= versions.size and every index in 1..versions.size {
      index < @version or not versions[index].terms.differs(versions[index - 1].terms, topic)
    })

  // So they were asked about its present value.
  claim if result {
    not versions[versions.size - 1].terms.differs(versions[@version - 1].terms, topic)
  }

  if not (@topics.has(topic) and 1 <= @version <= versions.size) { return false }
  for index in @version..versions.size {
    if versions[index].terms.differs(versions[index - 1].terms, topic) { return false }
  }

  true
}

// Whether the ask goes on through a change to their topics, their yes or their noes.
pub fn Ask.outlasts(self, was: Say, now: Say, versions: [Version]) -> Bool {
  has_grown =
    Topic.all.any(topic => now.is_on_list(versions, topic) and not was.is_on_list(versions, topic))
  has_said_no = now.open_noes.size > was.open_noes.size
  @holds(was, versions) and not now.agrees(versions) and not has_said_no and not has_grown
}

// A revision ends an ask exactly when it changes a topic that's on their list, or that's theirs
// and so joins it, or moves the wedding to its day or earlier. So no revision brings back an ask
// that has ended.
pub proof fn survives_revision(ask: Ask, say: Say, before: [Version], after: [Version]) {
  require before.size >= 1 and after.size == before.size + 1
  require every i in 0..before.size { after[i] == before[i] }
  require if say.yes is some(yes) { yes.version <= before.size }
  require say.past_topics.size <= before.size and ask.version <= before.size

  claim ask.holds(say, after)
    == (ask.holds(say, before)
      and ask.reply_by < after[before.size].terms.date
      and every topic: Topic {
        if say.is_on_list(before, topic) or say.topics.has(topic) {
          not after[before.size].terms.differs(before[before.size - 1].terms, topic)
        }
      })
}
