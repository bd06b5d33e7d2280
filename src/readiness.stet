// How close an inquiry is to being booked, and what a director should know before confirming it.
import calls
import server/backend { User }
import ../share/terms { Topic }
import ../share/wording { listed, topic_nouns }
import ./access
import ./bypassed
import ./events { Entry }
import ./history { author_of }
import ./inquiry { has_passed, Inquiry }
import ./names { is_same_venue }
import ./objections
import ./state { State }

pub type Stage = ready | asking | drafting | date_passed | booked | closed

pub fn stage(saved: Inquiry, now: Moment) -> Stage {
  // An inquiry is offered to the director exactly when it can be confirmed.
  claim (result is :ready)
    == (saved.status is :open and is_bookable(saved, saved.versions.size, now))

  if saved.status is :booked(_) { return :booked }
  if saved.status is :closed { return :closed }
  current = saved.current_terms() else return :drafting
  if has_passed(current.date, now) { return :date_passed }
  if saved.is_agreed() { :ready } else { :asking }
}

spec fn is_bookable(saved: Inquiry, version: Int, now: Moment) -> Bool {
  version == saved.versions.size
    and version >= 1
    and not has_passed(saved.versions[version - 1].terms.date, now)
    and saved.deciders.size >= 1
    and every person in saved.deciders { person.say.agrees(saved.versions) }
}

// The rules would all hold if every booking were refused, so this claims exactly when one isn't.
pub fn check_bookable(saved: Inquiry, version: Int, now: Moment) {
  claim succeeds == is_bookable(saved, version, now)

  current = saved.current_terms() else fail calls.invalid("Nothing has been proposed yet.")
  latest = saved.versions.size
  if not 1 <= version <= latest {
    fail calls.invalid("There's no version {version} to confirm.")
  }

  if version < latest {
    fail calls.invalid("Version {version} has been replaced by version {latest}.")
  }

  if has_passed(current.date, now) { fail calls.invalid("The wedding's date has already passed.") }
  if saved.deciders.is_empty() { fail calls.invalid("This inquiry has no decision makers.") }
  if not saved.is_agreed() {
    names = listed(saved.left_to_ask().map(person => Text(person.name)))
    fail calls.invalid("Version {version} still needs a yes from {names}.")
  }
}

// None of these stops a booking.
pub fn cautions(db: State, user: User, id: Str, saved: Inquiry) -> List<Text> {
  claim if db.inquiries.row(id) is not none { succeeds }
  claim if succeeds and saved.status is not :closed { objections.tells_of_every_no(result, saved) }

  if saved.status is :closed { return [] }

  entries = access.history(db, user, id)
  var found = List<Text>()
  if saved.status is :open and entries.first_where(it => it.1.event is :unbooked) is some(latest) {
    found.push(reopening(db, latest.1))
  }

  found += clashes(db, user, id, saved)
  undecided = Topic.all.filter(topic => not saved.deciders.any(it => it.say.topics.has(topic)))
  if not undecided.is_empty() { found.push("Nobody has a say in {topic_nouns(undecided)}.") }

  events = entries.map(((_, entry)) => entry.event).reversed()
  found + bypassed.cautions(saved.deciders, events) + objections.cautions(saved)
}

fn reopening(db: State, entry: Entry) -> Text {
  ending = if entry.note.is_blank() { "." } else { ": “{entry.note}”" }
  "{author_of(db, entry)} reopened this booking{ending}"
}

fn clashes(db: State, user: User, id: Str, saved: Inquiry) -> List<Text> {
  ours = saved.current_terms() else return []
  access.booked_on(db, user, ours.date).filter_map(((other_id, other)) => {
    theirs = try other.current_terms()
    is_clash = other_id != id and is_same_venue(theirs.venue, ours.venue)
    if is_clash {
      "{theirs.venue} is also booked on that day, for {other.title}."
    } else {
      none
    }
  })
}
