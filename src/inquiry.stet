// An inquiry, as it's saved, and whether it's ready to be booked.
import email { Email }
import time
import server/store
import ../share/terms { Terms }
import ./agreement { No, Say, Version }
import ./upgrades { InquiryV1 }

// A form shows the message that follows each `where`.
pub type Name = Text
  where not it.is_blank() and it.char_count() <= 100, "Enter a name of up to 100 characters."

pub type Title = Text
  where not it.is_blank() and it.char_count() <= 250, "Enter a title of up to 250 characters."

pub type Relation = Text where it.char_count() <= 60, "Keep this to 60 characters."
pub type Note = Text where it.char_count() <= 2_000, "Keep the note to 2,000 characters."

pub type Phone = Text where it.char_count() <= 40, "Enter a number of up to 40 characters."

// This is saved apart from the inquiry, since fewer people may see it.
pub data SavedContact { phone: Phone? = none, email: Email? = none }

// A decision maker, such as a partner or a parent.
pub data Decider { id: Text, name: Name, relation: Relation, say: Say }

// Someone who was taken off after saying no. A director still has to hear of that.
pub data Objector { name: Name, noes: List<No> }

pub type Status = open | booked(version: Int) | closed

pub data Inquiry {
  title: Title,
  planner_id: Text,
  status: Status = :open,
  versions: List<Version> = [],
  deciders: List<Decider> = [],
  objectors_taken_off: List<Objector> = [],
}

pub Inquiry is store.Row {
  version = 2
  fn upgrade(take old: InquiryV1) -> Inquiry { old.upgraded() }
}

pub fn Inquiry.current_terms(self) -> Terms? { @versions.last()?.terms }

pub fn Inquiry.is_past(self, now: Moment) -> Bool {
  @current_terms() is some(offered) and has_passed(offered.date, now)
}

pub fn Inquiry.left_to_ask(self) -> List<Decider> {
  @deciders.filter(person => not person.say.agrees(@versions))
}

pub fn Inquiry.has_standing_no(self) -> Bool {
  @deciders.any(person => person.say.open_noes.any(no => no.stands(@versions)))
}

// Whether every decision maker agrees to the current version. With none, nobody has agreed.
pub fn Inquiry.is_agreed(self) -> Bool {
  claim if result { not @versions.is_empty() }

  not @deciders.is_empty() and @deciders.all(person => person.say.agrees(@versions))
}

// The agency could be anywhere, so a day has passed once it's over in the last time zone.
pub fn has_passed(day: time.Date, now: Moment) -> Bool { day < time.date(now - 12h) }
