// An inquiry, as it's saved, and whether it's ready to be booked.
import email { Email }
import time
import server/store
import ../share/terms { Terms, Topic }
import ./agreement { No, Say, Version }
import ./upgrades { InquiryV1 }
import ./waiting { Ask }

// A form shows the message that follows each `where`.
pub type Name = Text
  where not it.is_blank() and it.char_count() <= 100, "Enter a name of up to 100 characters."

pub type Title = Text
  where not it.is_blank() and it.char_count() <= 250, "Enter a title of up to 250 characters."

pub type Relation = Text where it.char_count() <= 60, "Keep this to 60 characters."
pub type Note = Text where it.char_count() <= 2_000, "Keep the note to 2,000 characters."

pub type Phone = Text where it.char_count() <= 40, "Enter a number of up to 40 characters."

// This is saved apart from the inquiry, since fewer people may see it.
pub data SavedContact { phone: Phone? = none, email: Email? = none }

// A decision maker, such as a partner or a parent.
pub data Decider { id: Text, name: Name, relation: Relation, say: Say, ask: Ask? = none }

// Each change to someone's say goes through this, so that an ask that has ended is gone for good.
pub fn Decider.with_say(self, say: Say, versions: [Version]) -> Decider {
  claim result.id == @id and result.name == @name and result.say == say

  // An ask goes on until their yes stands, they say no, or a topic joins their list.
  spec goes_on = not say.agrees(versions)
    and say.open_noes.size <= @say.open_noes.size
    and every topic: Topic {
      if say.is_on_list(versions, topic) { @say.is_on_list(versions, topic) }
    }

  claim result.reply_by(versions) == if goes_on { @reply_by(versions) } else { none }
  claim (result.ask is none) == (result.reply_by(versions) is none)

  Decider {
    ..self,
    say,
    ask: if @ask is some(ask) and ask.outlasts(@say, say, versions) { ask } else { none },
  }
}

// The day that they were given, if they've been asked and that ask hasn't ended.
pub fn Decider.reply_by(self, versions: [Version]) -> time.Date? {
  // Nobody shows as waiting unless they were asked about everything on their list, as it now is.
  claim if result is some(day) {
    @ask is some(given)
      and given.reply_by == day
      and not @say.agrees(versions)
      and every topic: Topic {
        if @say.reason_to_ask(versions, topic) is not none {
          given.topics.has(topic)
            and 1 <= given.version <= versions.size
            and not versions[versions.size - 1].terms.differs(
              versions[given.version - 1].terms,
              topic,
            )
        }
      }
  }

  // Nor unless their reply is due before the wedding.
  claim if result is some(day) {
    versions.last() is some(current) and day < current.terms.date
  }

  ask = try @ask
  if ask.holds(@say, versions) { ask.reply_by } else { none }
}

// An ask that hasn't ended. Its person is waiting until its day has passed.
pub type Asked = waiting(reply_by: time.Date) | overdue(reply_by: time.Date)

pub fn Asked.reply_by(self) -> time.Date {
  match self {
    :waiting(day) | :overdue(day) => day
  }
}

pub fn Decider.asked(self, versions: [Version], now: Moment) -> Asked? {
  day = try @reply_by(versions)
  if has_passed(day, now) { :overdue(day) } else { :waiting(day) }
}

// Someone who was taken off after saying no. A director still has to hear of that.
pub data Objector { name: Name, noes: List<No> }

pub type Status = open | booked(version: Int) | closed

pub data Inquiry {
  title: Title,
  planner_id: Text,
  status: Status = :open,
  versions: List<Version> = [],
  deciders: List<Decider> = [],
  objectors_taken_off: List<Objector> = [],
}

pub Inquiry is store.Row {
  version = 2
  fn upgrade(take old: InquiryV1) -> Inquiry { old.upgraded() }
}

pub fn Inquiry.current_terms(self) -> Terms? { @versions.last()?.terms }

pub fn Inquiry.is_past(self, now: Moment) -> Bool {
  @current_terms() is some(offered) and has_passed(offered.date, now)
}

pub fn Inquiry.left_to_ask(self) -> List<Decider> {
  @deciders.filter(person => not person.say.agrees(@versions))
}

// Anyone whose yes doesn't stand is left to ask, and is either waiting or to be asked now.
pub data Headcount {
  agreed: Int = 0,
  waiting: Int = 0,
  to_ask_now: Int = 0,
  overdue: Int = 0,  // They're among those to ask now.
}

pub fn Inquiry.headcount(self, now: Moment) -> Headcount {
  var count = Headcount {}
  for person in @deciders {
    match person.asked(@versions, now) {
      some(:waiting(_)) => count.waiting += 1
      some(:overdue(_)) => {
        count.to_ask_now += 1
        count.overdue += 1
      }
      none if person.say.agrees(@versions) => count.agreed += 1
      none => count.to_ask_now += 1
    }
  }

  count
}

// Whether someone is left to ask, and all of those have time to reply.
pub fn Headcount.awaits_only_replies(self) -> Bool { @waiting > 0 and @to_ask_now == 0 }

pub fn Inquiry.has_standing_no(self) -> Bool {
  @deciders.any(person => person.say.open_noes.any(no => no.stands(@versions)))
}

// Whether every decision maker agrees to the current version. With none, nobody has agreed.
pub fn Inquiry.is_agreed(self) -> Bool {
  claim if result { not @versions.is_empty() }

  not @deciders.is_empty() and @deciders.all(person => person.say.agrees(@versions))
}

// The agency could be anywhere, so a day has passed once it's over in the last time zone.
pub fn has_passed(day: time.Date, now: Moment) -> Bool { day < time.date(now - 12h) }
