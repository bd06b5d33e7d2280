// The current proposal, with what its last revision changed.
import icons { Icon }
import locale
import ../../share/terms { Topic }
import ../../src/details { Details }
import ./showing { term_text, TopicIcon }

pub view ProposalCard(inquiry: Details) {
  live may_revise = inquiry.allowed.has(:revise)

  if inquiry.proposals.last() is some(current) {
    <div class="card proposal">
      <header>
        <h2>"Version {current.number}"</h2>
        <span class="muted">"proposed {locale.moment_date(current.at)}"</span>
        if @may_revise {
          <a class="button end" href="/inquiries/{inquiry.id}/propose">
            <Icon name={icons.file_pen_line}/>
            "Revise"
          </a>
        }
      </header>
      <dl>
        for topic in Topic.all key topic {
          <div class.changed={current.changed.has(topic)}>
            <dt><TopicIcon topic={topic}/>{topic.label}</dt>
            <dd class="term">{term_text(current.terms, topic)}</dd>
            if current.changed.has(topic)
                and inquiry.proposals.get(current.number - 2) is some(earlier) {
              <dd class="was">"was {term_text(earlier.terms, topic)}"</dd>
            }
          </div>
        }
      </dl>
      if not current.note.is_blank() { <p class="why">{current.note}</p> }
    </div>
  } else {
    <div class="card empty">
      <p>"Nothing has been proposed yet."</p>
      if @may_revise {
        <a class="button primary" href="/inquiries/{inquiry.id}/propose">
          "Write the first proposal"
        </a>
      }
    </div>
  }
}
