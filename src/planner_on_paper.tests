// A planner who keeps a sheet of paper for each person, and crosses out each yes and each ask by
// hand. The tests in standing.tests compare the app with her, so she uses none of its code.
import time
import ../share/terms { Terms, Topic }
import ./agreement { Topics }
import ./helpers { barn, day, set_topics }

// Each topic has just three values, so that changes often pile up or are undone.
pub type Choice = first | second | third

// How many versions behind the current one a yes is.
pub type Lateness = Int where 0 <= it <= 3

// How many days after March 1, when a scene starts, a reply is due. The three dates that a wedding
// can have are 201, 306 and 365 days after it, so a reply can fall on either side of each.
pub type Days = Int where 0 <= it <= 366

pub fn day_in(days: Days) -> time.Date { day("2027-03-01").plus_days(days) else never }

pub type Step =
  | revise(List<(Topic, Choice)>)
  | agree(Lateness)
  | take_back_yes
  | set_topics(Topics)
  | ask(Days)
  | refuse(Topics)
  | take_back_no

pub fn revised(current: Terms, choices: [(Topic, Choice)]) -> Terms {
  var next = copy current
  for (topic, choice) in choices {
    source = match choice {
      :first => barn()
      :second => Terms { date: day("2028-01-01"), venue: "Quay", guests: 80, price: 9_000 }
      :third => Terms { date: day("2028-02-29"), venue: "Mill", guests: 1_500, price: 24_000.01 }
    }

    match topic {
      :date => next.date = source.date
      :venue => next.venue = source.venue
      :guests => next.guests = source.guests
      :price => next.price = source.price
    }
  }

  next
}

// A term, as the family should read it.
pub fn written(offered: Terms, topic: Topic) -> Text {
  match topic {
    :date if offered.date.month == 9 => "Sat, Sep 18, 2027"
    :date if offered.date.month == 1 => "Sat, Jan 1, 2028"
    :date => "Tue, Feb 29, 2028"
    :venue => offered.venue
    :guests if offered.guests == 1_500 => "1,500"
    :guests => "{offered.guests}"
    :price if offered.price == 24_000 => "$24,000"
    :price if offered.price == 9_000 => "$9,000"
    :price => "$24,000.01"
  }
}

// She notes each change as it's made, in case a yes to an earlier version comes late.
data Jotting { version: Int, topic: Topic, was: Text, was_theirs: Bool }

data Promise { version: Int, topics: List<Topic> }

// Each value is as it's written.
data Refusal { version: Int, values: List<(Topic, Text)>, is_open: Bool = true }

pub type Sheet {
  pub readonly proposed: List<Terms>,
  pub readonly topics: List<Topic>,
  promise: Promise? = none,
  jottings: List<Jotting> = [],
  refusals: List<Refusal> = [],
  pub readonly reply_in: Days? = none,
}

pub fn Sheet.new(topics: [Topic]) -> Sheet { Sheet { proposed: [barn()], topics } }

pub fn Sheet.current(self) -> Terms { @proposed[@proposed.size - 1] }

pub fn Sheet.yes_version(self) -> Int? { @promise?.version }

pub fn Sheet.version_behind(self, lateness: Lateness) -> Int { max(1, @proposed.size - lateness) }

// The server refuses such a step.
pub fn Sheet.is_pointless(self, step: Step) -> Bool {
  match step {
    :revise(choices) => revised(@current(), choices) == @current()
    :agree(lateness) => {
      version = @version_behind(lateness)
      if @refusals.any(it => it.version > version) { return true }
      promise = @promise else return false
      if version == promise.version and @refusals.any(it => it.is_open) { return false }
      version < promise.version
        or (version == promise.version and @topics.all(it => promise.topics.has(it)))
    }
    :take_back_yes => @promise is none
    :set_topics(_) => false
    :ask(days) => @to_mention().is_empty() or day_in(days) >= @current().date
    :refuse(topics) => topics.any(it => not @topics.has(it))
    :take_back_no => not @refusals.any(it => it.is_open)
  }
}

pub fn Sheet.follow(edit self, step: Step) {
  before = @to_mention()
  @write_down(step)
  after = @to_mention()
  is_as_asked = after.all(it => before.any(was => was.topic == it.topic and was.now == it.now))
  if after.is_empty() or step is :refuse(_) or not is_as_asked { @reply_in = none }
  if @reply_in is some(days) and day_in(days) >= @current().date { @reply_in = none }
}

fn Sheet.write_down(edit self, step: Step) {
  match step {
    :revise(choices) => {
      (was, now) = (@current(), revised(@current(), choices))
      if now != was { @proposed.push(now) }
      for topic in Topic.all {
        if written(was, topic) == written(now, topic) { continue }
        @jottings.push(Jotting {
          version: @proposed.size,
          topic,
          was: written(was, topic),
          was_theirs: @topics.has(topic),
        })
      }
    }
    :agree(lateness) => {
      @promise = Promise { version: @version_behind(lateness), topics: @topics }
      for edit refusal in @refusals { refusal.is_open = false }
    }
    :take_back_yes => @promise = none
    :set_topics(topics) => @topics = topics
    :ask(days) => @reply_in = days
    :refuse(topics) => {
      if @to_mention().is_empty() { @promise = none }
      values = Topic.all.filter(it => topics.has(it)).map(it => (it, written(@current(), it)))
      @refusals.push(Refusal { version: @proposed.size, values })
    }
    :take_back_no => if @refusals.find_last_where(it => it.is_open) is some(place) {
      _ = @refusals.remove(place)
    }
  }
}

fn Sheet.is_on_offer(self, topic: Topic, value: Str) -> Bool { written(@current(), topic) == value }

// Each open no's version, and whether it stands.
pub fn Sheet.open_noes(self) -> List<(Int, Bool)> {
  @refusals
    .filter(it => it.is_open)
    .map(it => (it.version, it.values.any(((topic, value)) => @is_on_offer(topic, value))))
}

// The value that they last refused, in a no that's still open.
pub fn Sheet.last_refused(self, topic: Topic) -> Text? {
  values = @refusals.filter(it => it.is_open).flat_map(it => it.values)
  values.last_where(it => it.0 == topic)?.1
}

// What she'd tell the director of their noes, in alphabetical order.
pub fn Sheet.warnings(self, name: Str) -> List<Text> {
  var lines = List<Text>()
  for refusal in @refusals {
    for (topic, value) in refusal.values {
      line = "{name} said no to {topic.noun.replace("the", "this")} in version {refusal.version}."
      if @is_on_offer(topic, value) and not lines.has(line) { lines.push(line) }
    }
  }

  lines.sorted()
}

// Whether a revision since their yes changed the topic while it was theirs.
pub fn Sheet.changed_while_theirs(self, topic: Topic) -> Bool {
  promise = @promise else return false
  @jottings.any(it => it.topic == topic and it.version > promise.version and it.was_theirs)
}

// Something that she has to tell them.
pub data Mention { topic: Topic, why: Text, was: Text? = none, now: Text }

pub fn Sheet.to_mention(self) -> List<Mention> { Topic.all.filter_map(topic => @mention_of(topic)) }

fn Sheet.mention_of(self, topic: Topic) -> Mention? {
  if @news_of(topic) is some(news) { return news }
  _ = try @last_refused(topic)
  Mention { topic, why: "said_no", now: written(@current(), topic) }
}

fn Sheet.news_of(self, topic: Topic) -> Mention? {
  (is_theirs, now) = (@topics.has(topic), written(@current(), topic))
  promise = @promise
    else return if is_theirs { Mention { topic, why: "no_yes", now } } else { none }
  if is_theirs and not promise.topics.has(topic) { return Mention { topic, why: "new_say", now } }

  since = @jottings.filter(it => it.topic == topic and it.version > promise.version)
  latest = try since.last()
  is_crossed_out = since.any(it => it.was_theirs)
  if not is_crossed_out and not is_theirs { return none }

  agreed = written(@proposed[promise.version - 1], topic)
  if agreed == now {
    Mention { topic, why: "changed_back", was: latest.was, now }
  } else {
    Mention { topic, why: "changed", was: agreed, now }
  }
}
