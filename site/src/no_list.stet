// The noes on a decision maker's card.
import ../../share/wording { topic_nouns }
import ../../src/standing { OpenNo }

pub fn no_text(no: OpenNo) -> Text {
  "Said no to {topic_nouns(no.topics)} in version {no.version}"
}

pub view NoList(noes: List<OpenNo>) {
  <ul class="noes" aria-label="Open noes">
    for no in noes {
      <li class.stands={no.stands}>
        <strong>{no_text(no)}</strong>
        if no.stands { " " <span class="badge">"Still the same"</span> }
        if not no.reason.is_blank() { " " <blockquote>{no.reason}</blockquote> }
      </li>
    }
  </ul>
}
