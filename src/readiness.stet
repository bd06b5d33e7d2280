// How close an inquiry is to being booked.
import calls
import ../share/wording { listed }
import ./inquiry { has_passed, Inquiry }

pub type Stage = ready | asking | drafting | date_passed | booked | closed

pub fn stage(saved: Inquiry, now: Moment) -> Stage {
  // An inquiry is offered to the director exactly when it can be confirmed.
  claim (result is :ready)
    == (saved.status is :open and is_bookable(saved, saved.versions.size, now))

  if saved.status is :booked(_) { return :booked }
  if saved.status is :closed { return :closed }
  current = saved.current_terms() else return :drafting
  if has_passed(current.date, now) { return :date_passed }
  if saved.is_agreed() { :ready } else { :asking }
}

spec fn is_bookable(saved: Inquiry, version: Int, now: Moment) -> Bool {
  version == saved.versions.size
    and version >= 1
    and not has_passed(saved.versions[version - 1].terms.date, now)
    and saved.deciders.size >= 1
    and every person in saved.deciders { person.say.agrees(saved.versions) }
}

// The rules would all hold if every booking were refused, so this claims exactly when one isn't.
pub fn check_bookable(saved: Inquiry, version: Int, now: Moment) {
  claim succeeds == is_bookable(saved, version, now)

  current = saved.current_terms() else fail calls.invalid("Nothing has been proposed yet.")
  latest = saved.versions.size
  if not 1 <= version <= latest {
    fail calls.invalid("There's no version {version} to confirm.")
  }

  if version < latest {
    fail calls.invalid("Version {version} has been replaced by version {latest}.")
  }

  if has_passed(current.date, now) { fail calls.invalid("The wedding's date has already passed.") }
  if saved.deciders.is_empty() { fail calls.invalid("This inquiry has no decision makers.") }
  if not saved.is_agreed() {
    names = listed(saved.left_to_ask().map(person => Text(person.name)))
    fail calls.invalid("Version {version} still needs a yes from {names}.")
  }
}
