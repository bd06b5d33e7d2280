// The noes that a director is told of, because what they refused is what would be booked.
import ../share/terms { Terms, Topic }
import ./agreement { No }
import ./inquiry { Inquiry }
import ./names { is_same_venue }

// Someone who refuses a value twice in one version gets one line.
pub fn cautions(saved: Inquiry) -> List<Text> {
  claim tells_of_every_no(result, saved)

  offered = saved.current_terms() else return []
  lines = saved.deciders.flat_map(person => lines_about(person.name, person.say.noes(), offered))
    + saved.objectors_taken_off.flat_map(person => lines_about(person.name, person.noes, offered))

  var told = Set<Text>(), found = List<Text>()
  for at, text in lines {
    invariant every earlier in lines[..at] { found.has(earlier) }
    invariant every known: Text {
      if told.has(known) { found.has(known) }
    }

    if not told.has(text) { found.push(text) }
    told.add(text)
  }

  found
}

fn lines_about(name: Str, noes: [No], offered: Terms) -> List<Text> {
  claim tells_of(result, name, noes, offered)

  noes.flat_map(no => {
    no.topics
      .filter(topic => is_refused(offered, no, topic))
      .map(topic => line(name, topic, no.version))
  })
}

// A change of case or punctuation is enough to revise a venue, and mustn't hide a no to it.
fn is_refused(offered: Terms, no: No, topic: Topic) -> Bool {
  not offered.differs(no.terms, topic)
    or (topic is :venue and is_same_venue(offered.venue, no.terms.venue))
}

fn line(name: Str, topic: Topic, version: Int) -> Text {
  "{name} said no to this {topic.label.lower_ascii()} in version {version}."
}

// That's whether it's open or answered, and whether or not they're still on the inquiry.
pub spec fn tells_of_every_no(lines: [Text], saved: Inquiry) -> Bool {
  if saved.current_terms() is some(offered) {
    (every person in saved.deciders {
      tells_of(lines, person.name, person.say.open_noes, offered)
        and tells_of(lines, person.name, person.say.answered_noes, offered)
    })
      and every person in saved.objectors_taken_off {
        tells_of(lines, person.name, person.noes, offered)
      }
  }
}

spec fn tells_of(lines: [Text], name: Str, noes: [No], offered: Terms) -> Bool {
  every no in noes {
    every topic in no.topics {
      if not offered.differs(no.terms, topic) { lines.has(line(name, topic, no.version)) }
    }
  }
}
