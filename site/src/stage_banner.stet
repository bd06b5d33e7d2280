// What an inquiry is waiting for, with the director's button once that's nothing.
import calls
import icons { Icon }
import widgets/dialog
import widgets/toasts
import ../../share/wording { listed }
import ../../src/bookings
import ../../src/details { Details }
import ../../src/standing { Person }
import ./showing { money, term_text }

pub view StageBanner(inquiry: Details) {
  live decision = calls.deciding_on(inquiry.review)
  live version = inquiry.review.version

  fn confirm() {
    // This is read before asking, so that it's what the question was about.
    seen = @decision.seen
    if await dialog.confirm(
      "Book version {@version} for {inquiry.title}?",
      detail: summary(inquiry),
      accept: "Book it",
    ) {
      await Server.bookings.confirm(seen)
      toasts.show("{inquiry.title} is booked.", kind: :success)
    }
  }

  if inquiry.stage is not :drafting {
    <div class="banner stage-{inquiry.stage.name}">
      <p role="status">{headline(inquiry)}</p>
      if inquiry.stage is :ready {
        if inquiry.allowed.has(:confirm) {
          <button class="primary" on.click={await confirm()}>"Confirm version {@version}"</button>
        } else {
          <span>"It's with the director to confirm."</span>
        }
      }
    </div>
  }
  if not inquiry.review.cautions.is_empty() {
    <ul class="cautions" aria-label="Worth knowing">
      for i, caution in inquiry.review.cautions key i {
        <li><Icon name={icons.triangle_alert}/>{caution}</li>
      }
    </ul>
  }
}

fn headline(inquiry: Details) -> Text {
  version = inquiry.review.version
  left = inquiry.people.filter(it => not it.agrees)
  match inquiry.stage {
    :drafting => "Nothing has been proposed yet."
    :asking if left.is_empty() => "Add a decision maker, so that there's someone to ask."
    :asking => who_is_left(left, version)
    :date_passed => "The date has passed. This needs a new one, or to be closed."
    :ready => "Nobody is left to ask about version {version}."
    :booked => "Booked. Everyone said yes to the same wedding."
    :closed => "This inquiry is closed."
  }
}

fn who_is_left(left: [Person], version: Int) -> Text {
  to_ask_now = left.filter(it => it.asked is not some(:waiting(_))).map(it => Text(it.profile.name))
  waiting = left.filter(it => it.asked is some(:waiting(_))).map(it => Text(it.profile.name))
  var sentences = List<Text>()
  if not to_ask_now.is_empty() {
    sentences.push("Still to ask about version {version}: {listed(to_ask_now)}.")
  }

  if not waiting.is_empty() { sentences.push("Waiting to hear from {listed(waiting)}.") }
  sentences.join(" ")
}

fn summary(inquiry: Details) -> Text {
  offered = inquiry.proposals.last()?.terms else return ""
  guests = offered.guests.with_noun("guest", "guests")
  wedding =
    "{term_text(offered, :date)} at {offered.venue}, with {guests}, for {money(offered.price)}."
  ([wedding] + inquiry.review.cautions).join(" ")
}
