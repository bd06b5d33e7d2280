// What an inquiry's history records. An event keeps the name that a decision maker had at the time,
// so that it still makes sense after they've been taken off.
import time
import ../share/terms { Topic }
import ./inquiry { Name, Note }

pub table Channel | phrase: Str {
  phone           | "by phone"
  in_person       | "in person"
  email           | "by email"
  message         | "by text message"
  letter          | "by letter"
}

pub type Event =
  | started
  | noted
  | retitled(title: Text)
  | proposed(version: Int, changed: List<Topic>)
  | added(name: Text, topics: List<Topic>)
  // With two names it's a rename, and with one name twice it's `details_updated`, below.
  | corrected(name: Text, new_name: Text)
  | say_changed(name: Text, topics: List<Topic>)
  | removed(name: Text)
  | agreed(name: Text, version: Int, channel: Channel)
  | took_back(name: Text, version: Int)  // This is for a yes.
  | asked(name: Text, version: Int, reply_by: time.Date, channel: Channel)
  | said_no(name: Text, version: Int, topics: List<Topic>, channel: Channel)
  | took_back_no(name: Text, version: Int, topics: List<Topic>)
  | confirmed(version: Int)
  | unbooked
  | closed
  | reopened
  | handed_to(planner_id: Text, name: Text)
  | handed_over(planner_id: Text)  // Only the first release saved this.

// Someone's relation, phone or email has changed. The line doesn't say which, or what to.
pub fn details_updated(name: Str) -> Event { :corrected(name, name) }

// Who an entry's author was at the time. Anyone can type a name, but not a role.
pub data Signature { name: Name, is_director: Bool }

// Only the first release's entries have no signature.
pub data Entry { at: Moment, by_id: Text, signature: Signature?, event: Event, note: Note }
