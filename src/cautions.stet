// What a director should know before confirming a booking. None of it stops one.
import server/backend { User }
import ../share/terms { Topic }
import ../share/wording { topic_nouns }
import ./access
import ./bypassed
import ./clashes
import ./inquiry { Inquiry }
import ./objections
import ./reopenings
import ./state { State }

// Gives them in the order that they're shown.
pub fn about(db: State, user: User, id: Str, saved: Inquiry) -> List<Text> {
  claim if db.inquiries.row(id) is not none { succeeds }
  claim if succeeds and saved.status is not :closed { objections.tells_of_every_no(result, saved) }

  if saved.status is :closed { return [] }

  entries = access.history(db, user, id)
  reopenings.cautions(db, saved, entries)
    + clashes.cautions(db, user, id, saved)
    + undecided_topics(saved)
    + bypassed.cautions(saved.deciders, entries)
    + objections.cautions(saved)
}

fn undecided_topics(saved: Inquiry) -> List<Text> {
  undecided = Topic.all.filter(topic => not saved.deciders.any(it => it.say.topics.has(topic)))
  if undecided.is_empty() { [] } else { ["Nobody has a say in {topic_nouns(undecided)}."] }
}
