// How terms and stages are written and drawn.
import icons { Icon }
import locale
import ../../share/terms { currency, Money, Terms, Topic }
import ../../src/readiness { Stage }

// Cents are only written if there are some.
pub fn money(amount: Money) -> Text {
  locale.money(amount, currency, decimals: if amount.units % 100 == 0 { 0 } else { 2 })
}

pub fn term_text(offered: Terms, topic: Topic) -> Text {
  match topic {
    :date =>
      "{locale.weekday_name(offered.date.weekday(), short: true)}, {locale.date(offered.date)}"
    :venue => offered.venue
    :guests => locale.number(offered.guests)
    :price => money(offered.price)
  }
}

pub view TopicIcon(topic: Topic) {
  match topic {
    :date => <Icon name={icons.calendar_heart}/>
    :venue => <Icon name={icons.map_pin}/>
    :guests => <Icon name={icons.users}/>
    :price => <Icon name={icons.banknote}/>
  }
}

pub table stage_label(stage: Stage) -> Str {
  :ready       => "Ready to confirm"
  :asking      => "Asking"
  :drafting    => "No proposal"
  :date_passed => "Date passed"
  :booked      => "Booked"
  :closed      => "Closed"
}

pub view StageBadge(stage: Stage) {
  <span
    class="badge"
    class.success={stage is :ready}
    class.warning={stage is :asking}
    class.danger={stage is :date_passed}
    class.primary={stage is :booked}
  >
    {stage_label(stage)}
  </span>
}
