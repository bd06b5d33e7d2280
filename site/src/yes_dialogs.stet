// Logging a yes, and taking one back.
import calls
import ../../share/terms { Topic }
import ../../src/details { Proposal }
import ../../src/standing { Person }
import ../../src/yeses
import ./form_dialog { ChannelField, FormButtons, FormDialog, NoteField }
import ./showing { term_text }

pub view LogYesDialog(id: Text, person: Person, proposals: List<Proposal>, on.close) {
  // This stays as it is if a newer version arrives while the dialog is open.
  var version = proposals.size
  live decision = calls.deciding_on(person.shown)
  live choices = proposals.filter(it => it.number >= (person.shown.yes_version else 1)).reversed()

  <FormDialog title="{person.profile.name} said yes" on.close={on.close()}>
    <form
      on.submit={
        await Server.yeses.log(id, @decision.seen, @version, form)
        on.close()
      }
    >
      <div class="field-pair">
        <label>
          "To which version?"
          <select value={edit @version}>
            for choice in @choices {
              <option value={choice.number}>
                "Version {choice.number}"
                if choice.number == proposals.size { " (current)" }
              </option>
            }
          </select>
        </label>
        <ChannelField/>
      </div>
      if proposals.get(@version - 1) is some(chosen) {
        <AgreedTerms chosen={chosen} topics={person.profile.topics}/>
      }
      if @version < proposals.size {
        <p class="alert warning">
          "Version {@version} has been replaced. This yes only counts if none of these has changed since."
        </p>
      }
      if not person.noes.is_empty() {
        <p class="alert warning">
          "They've said no. Only log a yes that came after that, since it answers their no for good."
        </p>
      }
      <NoteField/>
      <FormButtons accept="Log the yes" on.cancel={on.close()}/>
    </form>
  </FormDialog>
}

view AgreedTerms(chosen: Proposal, topics: List<Topic>) {
  <ul class="agreed-terms" aria-label="What they're agreeing to">
    for topic in topics key topic {
      <li>
        <span class="muted">"{topic.label} "</span><strong>{term_text(chosen.terms, topic)}</strong>
      </li>
    }
  </ul>
}

pub view TakeBackYesDialog(id: Text, person: Person, on.close) {
  live decision = calls.deciding_on(person.shown)

  <FormDialog title="Take back {person.profile.name}'s yes?" on.close={on.close()}>
    <form
      on.submit={
        await Server.yeses.take_back(id, @decision.seen, form)
        on.close()
      }
    >
      <p>
        "Do this if they've changed their mind, or it was logged by mistake. They'll have to be asked again."
      </p>
      <NoteField/>
      <FormButtons accept="Take it back" on.cancel={on.close()}/>
    </form>
  </FormDialog>
}
