// The edits after which a booking no longer waits for someone, or for their yes to one topic. A
// planner may make them, since people step back and names get mistyped, so the director is told.
import ../share/terms { Topic }
import ../share/wording { topic_nouns }
import ./events { Entry }
import ./inquiry { Decider }
import ./names { is_same_name }

// `entries` is the inquiry's history, newest first. Until there's a proposal to object to, a change
// of name or topics is only setting the inquiry up.
pub fn cautions(people: [Decider], entries: [(Text, Entry)]) -> List<Text> {
  var found = List<Text>(), has_proposal = false

  // By name, each topic that they've had since the first proposal.
  var held = Map<Text, List<Topic>>()
  for (_, entry) in reverse entries {
    match entry.event {
      :proposed(_, _) => has_proposal = true
      :added(name, topics) => held[name] = topics
      :say_changed(name, topics) => {
        earlier = if has_proposal { held_by(held, name) } else { List<Topic>() }
        held[name] = Topic.all.filter(topic => earlier.has(topic) or topics.has(topic))
      }
      :corrected(name, new_name) => {
        held[new_name] = held_by(held, name)
        if has_proposal and not is_same_name(name, new_name) {
          found.push("{name} was renamed to {new_name}.")
        }
      }
      :removed(name) => found.push("{name} was taken off this inquiry.")
      else => {}
    }
  }

  for person in people {
    lost = held_by(held, person.name).filter(topic => not person.say.topics.has(topic))
    if not lost.is_empty() {
      found.push("{person.name} no longer has a say in {topic_nouns(lost)}.")
    }
  }

  found
}

// No line adds the partners, who start with a say in everything.
fn held_by(held: Map<Text, List<Topic>>, name: Str) -> List<Topic> { held.get(name) else Topic.all }
