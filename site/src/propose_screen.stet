// Writing the first proposal, or revising the current one.
import editing { Draft }
import router
import ../../share/terms { Terms, Topic }
import ../../src/details
import ../../src/proposals
import ./form_dialog { NoteField }
import ./layout { Field, Shell }
import ./revision_effect { RevisionEffect }

view ProposeScreen(id: Text) at "/inquiries/{id}/propose" in Shell {
  live inquiry = await Server.details.get(id)
  live number = @inquiry.proposals.size + 1

  <title>"Version {@number} for {@inquiry.title}"</title>
  <main class="flow">
    <header>
      <hgroup>
        <h1>"Version {@number}"</h1>
        <p>"For " <a href="/inquiries/{id}">{@inquiry.title}</a></p>
      </hgroup>
    </header>
    if @inquiry.allowed.has(:revise) {
      <ProposalForm inquiry={@inquiry}/>
    } else {
      <p class="alert">
        "Only {@inquiry.planner} can revise this inquiry, and only while it's open."
      </p>
    }
  </main>
}

view ProposalForm(inquiry: details.Details) {
  live current = inquiry.proposals.last()?.terms
  var draft = Draft.of(@current)
  live refused = inquiry.people
    .flat_map(person => person.noes)
    .filter(no => no.topics.any(topic => not is_edited(@draft, no.terms, topic)))
    .map(no => no.id)

  <div class="columns">
    <form
      class="card"
      edits={edit @draft}
      key={inquiry.id}
      on.submit={
        await Server.proposals.propose(inquiry.id, form)
        router.push("/inquiries/{inquiry.id}")
      }
    >
      <Field label="Date" type="date" value={edit @draft.date} required/>
      <Field label="Venue" value={edit @draft.venue} required autocomplete="off"/>
      <Field label="Guest count" type="number" value={edit @draft.guests} required/>
      <Field label="Price in dollars" type="number" step="0.01" value={edit @draft.price} required/>
      <NoteField/>
      <footer>
        <button class="primary">"Propose version {inquiry.proposals.size + 1}"</button>
        <button
          type="button"
          on.click={
            form.reset()
            router.push("/inquiries/{inquiry.id}")
          }
        >
          "Cancel"
        </button>
      </footer>
    </form>
    if @current is some(current) {
      <RevisionEffect
        people={inquiry.people}
        changed={Topic.all.filter(topic => is_edited(@draft, current, topic))}
        refused={@refused}
      />
    }
  </div>
}

// Each field is compared by itself, so that one that's half typed doesn't hide the others.
fn is_edited(draft: Draft<Terms?>, earlier: Terms, topic: Topic) -> Bool {
  match topic {
    :date => draft.date.value() != earlier.date
    :venue => not earlier.has_venue(draft.venue.text())
    :guests => draft.guests.value() != earlier.guests
    :price => draft.price.value() != earlier.price
  }
}
