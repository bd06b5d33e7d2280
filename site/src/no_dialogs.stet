// Logging a no, and taking one back.
import calls
import ../../src/details { Proposal }
import ../../src/noes
import ../../src/standing { Person }
import ./form_dialog { ChannelField, FormButtons, FormDialog, NoteField, ReplacedWarning }
import ./no_list { no_text }
import ./showing { term_text }

pub view LogNoDialog(id: Text, person: Person, proposals: List<Proposal>, on.close) {
  // This stays as it is if a newer version arrives while the dialog is open.
  var version = proposals.size
  live decision = calls.deciding_on(person.shown)

  <FormDialog title="{person.profile.name} said no" on.close={on.close()}>
    <form
      on.submit={
        await Server.noes.log(id, @decision.seen, @version, form)
        on.close()
      }
    >
      if proposals.get(@version - 1) is some(refused) {
        <fieldset>
          <legend>"To what in version {@version}?"</legend>
          for topic in person.profile.topics key topic {
            <label>
              <input type="checkbox" name="topics" value={topic}/>
              "{topic.label}: {term_text(refused.terms, topic)}"
            </label>
          }
        </fieldset>
      }
      <ChannelField/>
      <NoteField label="Their reason"/>
      <ReplacedWarning version={@version} current={proposals.size}/>
      if person.agrees {
        <p class="alert warning">"This takes back their yes."</p>
      }
      <FormButtons accept="Log the no" on.cancel={on.close()}/>
    </form>
  </FormDialog>
}

pub view TakeBackNoDialog(id: Text, person: Person, on.close) {
  live decision = calls.deciding_on(person.shown)

  <FormDialog title="Take back {person.profile.name}'s no?" on.close={on.close()}>
    <form
      on.submit={
        await Server.noes.take_back(id, @decision.seen, form)
        on.close()
      }
    >
      if person.noes.last() is some(no) { <p><strong>{no_text(no)}</strong></p> }
      <p>
        "Only do this if it was logged by mistake. It doesn't bring back an ask or a yes. If they've changed their mind, log their yes."
      </p>
      <NoteField/>
      <FormButtons accept="Take it back" on.cancel={on.close()}/>
    </form>
  </FormDialog>
}
