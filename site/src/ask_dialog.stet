// Logging that someone has been asked.
import calls
import locale
import ../../src/asks
import ../../src/standing { Person }
import ./form_dialog { ChannelField, FormButtons, FormDialog, NoteField, ReplacedWarning }
import ./layout { Field }
import ./points { PointList }

pub view LogAskDialog(id: Text, person: Person, current: Int, on.close) {
  // This stays as it is if a newer version arrives while the dialog is open.
  var version = current
  var next_week = locale.local_date(Clock.now())?.plus_days(7)
  live decision = calls.deciding_on(person.shown)

  <FormDialog
    title="You asked {person.profile.name} about version {@version}"
    on.close={on.close()}
  >
    <form
      on.submit={
        await Server.asks.log(id, @decision.seen, @version, form)
        on.close()
      }
    >
      if @version == current { <PointList person={person}/> }
      <div class="field-pair">
        <Field label="Reply by" name="reply_by" type="date" value={@next_week} required/>
        <ChannelField/>
      </div>
      <NoteField/>
      <ReplacedWarning version={@version} current={current}/>
      <FormButtons accept="Log the ask" on.cancel={on.close()}/>
    </form>
  </FormDialog>
}
