// Logging that someone has been asked.
import calls
import locale
import time
import ../../src/asks
import ../../src/details { Proposal }
import ../../src/standing { Person }
import ./form_dialog { ChannelField, FormButtons, FormDialog, NoteField, ReplacedWarning }
import ./layout { Field }
import ./points { PointList }

pub view LogAskDialog(id: Text, person: Person, proposals: List<Proposal>, on.close) {
  live current = proposals.size

  // This stays as it is if a newer version arrives while the dialog is open.
  var version = proposals.size
  var reply_by = usual_day(locale.local_date(Clock.now()), proposals.last()?.terms.date)
  live decision = calls.deciding_on(person.shown)

  <FormDialog
    title="You asked {person.profile.name} about version {@version}"
    on.close={on.close()}
  >
    <form
      on.submit={
        await Server.asks.log(id, @decision.seen, @version, form)
        on.close()
      }
    >
      if @version == @current { <PointList person={person}/> }
      <div class="field-pair">
        <Field label="Reply by" name="reply_by" type="date" value={@reply_by} required/>
        <ChannelField/>
      </div>
      <NoteField/>
      <ReplacedWarning version={@version} current={@current}/>
      <FormButtons accept="Log the ask" on.cancel={on.close()}/>
    </form>
  </FormDialog>
}

// A week from today, or the day before the wedding if that's sooner.
fn usual_day(today: time.Date?, wedding: time.Date?) -> time.Date? {
  (next_week, eve) = (try today?.plus_days(7), try wedding?.plus_days(-1))
  if eve < next_week { eve } else { next_week }
}
