// How an inquiry may change. `State.rules` holds every change to these, whatever made it. They
// don't share access.stet's table, so that one slip can't get past both.
import ./inquiry { Inquiry }

pub fn starts_fairly(started: Inquiry, user_id: Str) -> Bool {
  started.planner_id == user_id and started.status is :open
}

pub fn is_revised(was: Inquiry, now: Inquiry) -> Bool {
  was.title != now.title or was.versions != now.versions or was.deciders != now.deciders
}

pub fn keeps_versions(was: Inquiry, now: Inquiry) -> Bool {
  was.versions.size <= now.versions.size and now.versions[..was.versions.size] == was.versions[..]
}

// Only the versions then decide whose yes survives.
pub fn leaves_yeses_alone(was: Inquiry, now: Inquiry) -> Bool {
  was.versions.size == now.versions.size or was.deciders == now.deciders
}

// Returns their ids.
pub fn taken_off(was: Inquiry, now: Inquiry) -> List<Text> {
  was.deciders
    .map(person => person.id)
    .filter(id => not now.deciders.any(person => person.id == id))
}

// Whether it was confirmed, reopened after being confirmed, or handed to another planner.
pub fn needs_director(was: Inquiry, now: Inquiry) -> Bool {
  is_booking = was.status is :booked(_) or now.status is :booked(_)
  (is_booking and was.status != now.status) or was.planner_id != now.planner_id
}

pub fn is_soundly_booked(saved: Inquiry) -> Bool {
  :booked(version) = saved.status else return true
  version == saved.versions.size and saved.is_agreed()
}
