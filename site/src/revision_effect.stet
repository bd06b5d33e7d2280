// Whose yes a revision would end, and whose no would stand, shown while it's being typed.
import avatar { Avatar }
import ../../share/terms { Topic }
import ../../share/wording { topic_nouns }
import ../../src/standing { Person }

// `refused` has the id of each open no that would stand.
pub view RevisionEffect(people: List<Person>, changed: List<Topic>, refused: List<Text>) {
  <section>
    <h2>"Who you'll need to ask"</h2>
    <ul class="list effects">
      for person in people key person.shown.id {
        theirs = changed.filter(topic => person.profile.topics.has(topic))
        <li>
          <Avatar name={person.profile.name}/>
          <div>
            {person.profile.name}
            <small>"Has a say in {topic_nouns(person.profile.topics)}"</small>
          </div>
          if person.noes.any(no => refused.has(no.id)) {
            <span class="badge danger">"Said no to this"</span>
          } else if not person.agrees {
            <span class="badge">"Still to ask"</span>
          } else if theirs.is_empty() {
            <span class="badge success">"Yes stands"</span>
          } else {
            <span class="badge warning">"Ask again"</span>
          }
        </li>
      }
    </ul>
    <p class="muted">
      "A yes survives only if none of that person's topics changes. Changing one back later doesn't restore it."
    </p>
  </section>
}
