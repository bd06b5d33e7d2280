// A planner who keeps a sheet of paper for each person, and crosses out each yes by hand. Tests
// compare the app with her, so she uses none of its code.
import ../share/terms { Terms, Topic }
import ./agreement { barn, day, Topics }

// Each topic has just three values, so that changes often pile up or are undone.
pub type Choice = first | second | third

// How many versions behind the current one a yes is.
pub type Lateness = Int where 0 <= it <= 3

pub type Step = revise(List<(Topic, Choice)>) | agree(Lateness) | take_back | set_topics(Topics)

pub fn revised(current: Terms, choices: [(Topic, Choice)]) -> Terms {
  var next = copy current
  for (topic, choice) in choices {
    source = match choice {
      :first => barn()
      :second => Terms { date: day("2028-01-01"), venue: "Quay", guests: 80, price: 9_000 }
      :third => Terms { date: day("2028-02-29"), venue: "Mill", guests: 1_500, price: 24_000.01 }
    }

    match topic {
      :date => next.date = source.date
      :venue => next.venue = source.venue
      :guests => next.guests = source.guests
      :price => next.price = source.price
    }
  }

  next
}

// A term, as the family should read it.
pub fn written(offered: Terms, topic: Topic) -> Text {
  match topic {
    :date if offered.date.month == 9 => "Sat, Sep 18, 2027"
    :date if offered.date.month == 1 => "Sat, Jan 1, 2028"
    :date => "Tue, Feb 29, 2028"
    :venue => offered.venue
    :guests if offered.guests == 1_500 => "1,500"
    :guests => "{offered.guests}"
    :price if offered.price == 24_000 => "$24,000"
    :price if offered.price == 9_000 => "$9,000"
    :price => "$24,000.01"
  }
}

// She notes each change as it's made, in case a yes to an earlier version comes late.
data Jotting { version: Int, topic: Topic, was: Text, was_theirs: Bool }

data Promise { version: Int, topics: List<Topic> }

pub type Sheet {
  pub readonly proposed: List<Terms>,
  pub readonly topics: List<Topic>,
  promise: Promise? = none,
  jottings: List<Jotting> = [],
}

pub fn Sheet.new(topics: [Topic]) -> Sheet { Sheet { proposed: [barn()], topics } }

pub fn Sheet.current(self) -> Terms { @proposed[@proposed.size - 1] }

pub fn Sheet.yes_version(self) -> Int? { @promise?.version }

pub fn Sheet.version_behind(self, lateness: Lateness) -> Int { max(1, @proposed.size - lateness) }

// The server refuses such a step.
pub fn Sheet.is_pointless(self, step: Step) -> Bool {
  match step {
    :revise(choices) => revised(@current(), choices) == @current()
    :agree(lateness) => {
      promise = @promise else return false
      version = @version_behind(lateness)
      covers_more = version == @proposed.size and @topics.any(it => not promise.topics.has(it))
      version <= promise.version and not covers_more
    }
    :take_back => @promise is none
    :set_topics(_) => false
  }
}

pub fn Sheet.follow(edit self, step: Step) {
  match step {
    :revise(choices) => {
      (was, now) = (@current(), revised(@current(), choices))
      if now != was { @proposed.push(now) }
      for topic in Topic.all {
        if written(was, topic) == written(now, topic) { continue }
        @jottings.push(Jotting {
          version: @proposed.size,
          topic,
          was: written(was, topic),
          was_theirs: @topics.has(topic),
        })
      }
    }
    :agree(lateness) => @promise = Promise { version: @version_behind(lateness), topics: @topics }
    :take_back => @promise = none
    :set_topics(topics) => @topics = topics
  }
}

// Something that she has to tell them.
pub data Mention { topic: Topic, why: Text, was: Text? = none, now: Text }

pub fn Sheet.to_mention(self) -> List<Mention> { Topic.all.filter_map(topic => @mention_of(topic)) }

fn Sheet.mention_of(self, topic: Topic) -> Mention? {
  (is_theirs, now) = (@topics.has(topic), written(@current(), topic))
  promise = @promise
    else return if is_theirs { Mention { topic, why: "no_yes", now } } else { none }
  if is_theirs and not promise.topics.has(topic) { return Mention { topic, why: "new_say", now } }

  since = @jottings.filter(it => it.topic == topic and it.version > promise.version)
  latest = try since.last()
  is_crossed_out = since.any(it => it.was_theirs)
  if not is_crossed_out and not is_theirs { return none }

  agreed = written(@proposed[promise.version - 1], topic)
  if agreed == now {
    Mention { topic, why: "changed_back", was: latest.was, now }
  } else {
    Mention { topic, why: "changed", was: agreed, now }
  }
}
