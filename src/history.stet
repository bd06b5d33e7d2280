// An inquiry's history, and the notes that anyone at the agency can add to it.
import calls
import time
import server/backend { Tx, User }
import ../share/wording { topic_nouns }
import ./access
import ./account
import ./events { Entry, Event }
import ./inquiry { Note }
import ./state { State }

// Decides a line's icon.
pub type Kind = note | proposal | people | ask | yes | no | setback | booking | other

// `text` follows the name in `by`, as in "proposed version 1".
pub data Line {
  key id: Text,
  at: Moment,
  by: Text,
  by_director: Bool,
  kind: Kind,
  text: Text,
  reply_by: time.Date?,  // An ask's day, which the page writes after the text.
  note: Text,
}

// Gives the newest first.
export query list(user: User, db: State, id: Text) -> List<Line> {
  // Each line has the name and role that it was signed with, whatever has happened to them since.
  claim if succeeds {
    every line in result {
      db.history.row((id, line.id)) is some(entry)
        and if entry.signature is some(signature) {
          line.by == signature.name and line.by_director == signature.is_director
        }
    }
  }

  // No line is left out.
  claim succeeds == (db.inquiries.row(id) is not none)
  claim if succeeds {
    every line_id: Text {
      if db.history.row((id, line_id)) is not none {
        any line in result { line.id == line_id }
      }
    }
  }

  access.history(db, user, id).map(((entry_id, entry)) => line_for(db, entry_id, entry))
}

fn line_for(db: State, id: Str, entry: Entry) -> Line {
  (kind, text) = describe(db, entry.event)
  by = author_of(db, entry)
  by_director = entry.signature?.is_director else false
  reply_by: time.Date? = if entry.event is :asked(_, _, day, _) { day } else { none }
  Line { id, at: entry.at, by, by_director, kind, text, reply_by, note: entry.note }
}

// The name that they had at the time.
pub fn author_of(db: State, entry: Entry) -> Text {
  entry.signature?.name else account.earliest_name_of(db, entry.by_id)
}

export mutation add_note(user: User, edit db: State, edit tx: Tx, id: Text, note: Note) {
  _ = access.inquiry(db, user, id)
  if note.is_blank() { fail calls.invalid("Write a note first.", field: "note") }
  db.record(edit tx, id, :noted, note)
}

fn describe(db: State, event: Event) -> (Kind, Text) {
  match event {
    :started => (:other, "started the inquiry")
    :noted => (:note, "left a note")
    :retitled(title) => (:other, "renamed the inquiry “{title}”")
    :proposed(1, _) => (:proposal, "proposed version 1")
    :proposed(version, changed) =>
      (:proposal, "proposed version {version}, which changes {topic_nouns(changed)}")
    :added(name, topics) => (:people, "added {name}, with a say in {topic_nouns(topics)}")
    :corrected(name, new_name) if name == new_name => (:people, "updated the details of {name}")
    :corrected(name, new_name) => (:people, "renamed {name} to {new_name}")
    :say_changed(name, topics) => (:people, "changed {name}'s say to {topic_nouns(topics)}")
    :removed(name) => (:setback, "took {name} off the inquiry")
    :agreed(name, version, channel) =>
      (:yes, "logged {name}'s yes to version {version}, given {channel.phrase}")
    :took_back(name, version) => (:setback, "took back {name}'s yes to version {version}")
    :asked(name, version, _, channel) =>
      (:ask, "asked {name} about version {version} {channel.phrase}")
    :said_no(name, version, topics, channel) => (
      :no,
      "logged {name}'s no to {topic_nouns(topics)} in version {version}, given {channel.phrase}",
    )
    :took_back_no(name, version, topics) =>
      (:setback, "took back {name}'s no to {topic_nouns(topics)} in version {version}")
    :confirmed(version) => (:booking, "confirmed the booking of version {version}")
    :unbooked => (:setback, "reopened the booking")
    :closed => (:setback, "closed the inquiry")
    :reopened => (:other, "reopened the inquiry")
    :handed_to(_, name) => (:other, "handed the inquiry to {name}")
    :handed_over(planner_id) =>
      (:other, "handed the inquiry to {account.earliest_name_of(db, planner_id)}")
  }
}
