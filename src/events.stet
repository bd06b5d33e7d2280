// What an inquiry's history records. An event keeps the name that a decision maker had at the time,
// so that it still makes sense after they've been taken off.
import ../share/terms { Topic }
import ./inquiry { Note }

pub table Channel | phrase: Str {
  phone           | "by phone"
  in_person       | "in person"
  email           | "by email"
  message         | "by text message"
  letter          | "by letter"
}

pub type Event =
  | started
  | noted
  | retitled(title: Text)
  | proposed(version: Int, changed: List<Topic>)
  | added(name: Text, topics: List<Topic>)
  | corrected(name: Text, new_name: Text)
  | say_changed(name: Text, topics: List<Topic>)
  | removed(name: Text)
  | agreed(name: Text, version: Int, channel: Channel)
  | took_back(name: Text, version: Int)
  | confirmed(version: Int)
  | unbooked
  | closed
  | reopened
  | handed_over(planner_id: Text)

pub data Entry { at: Moment, by_id: Text, event: Event, note: Note }
