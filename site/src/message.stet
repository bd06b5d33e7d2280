// A message that tells someone what they need to hear, for their planner to send.
import icons { Icon }
import widgets/toasts
import ../../src/details { Details }
import ../../src/standing { Person, Point }
import ./showing { term_text }

// The app sends nothing itself, so the planner can put it in their own words first.
pub view MessageButtons(inquiry: Details, person: Person) {
  live name = person.profile.name
  live message = message_to(person, inquiry)

  action copy_message() {
    skip if running

    if await Clipboard.write(@message) {
      toasts.show("The message for {@name} is ready to paste.", kind: :success)
    } else {
      toasts.show("Your browser didn't let the message be copied.", kind: :error)
    }
  }

  <button class="ghost" aria-label="Copy a message for {@name}" on.click={copy_message()}>
    <Icon name={icons.clipboard_copy}/>
    "Copy message"
  </button>
  if person.contact?.email is some(address) {
    to: Text = "{address}"
    <a
      class="button ghost icon"
      aria-label="Email the message to {@name}"
      data-tip="Email the message"
      href="mailto:{to}?subject={inquiry.title}&body={@message}"
    >
      <Icon name={icons.send}/>
    </a>
  }
}

fn message_to(person: Person, inquiry: Details) -> Text {
  opening = match person.shown.yes_version {
    some(version) => "Here's what is new for you in the plan for {inquiry.title}, since your yes to version {version}:"
    none => "Here's your part of the plan for {inquiry.title}:"
  }

  [
    "Hi {person.profile.name},",
    opening,
    person.points.map(point => line_about(point, person)).join("\n"),
    "Can we count on your yes to version {inquiry.proposals.size}?",
    inquiry.planner,
  ].join("\n\n")
}

fn line_about(point: Point, person: Person) -> Text {
  line = "- {point.topic.label}: {term_text(point.now, point.topic)}"
  if person.noes.last_where(no => no.topics.has(point.topic)) is some(no) {
    return "{line} (you said no to {term_text(no.terms, point.topic)})"
  }

  was = term_text(point.was else return line, point.topic)
  if point.reason is :changed_back {
    // A topic that's no longer theirs may have come and gone since their yes.
    back_as = if person.profile.topics.has(point.topic) { "you agreed" } else { "it was" }
    "{line} (it went to {was} for a while, and is back as {back_as})"
  } else {
    "{line} (it was {was})"
  }
}
