// What can be done to an inquiry as a whole.
import calls
import editing { Draft }
import icons { Icon }
import widgets/menus
import ../../src/access { Action }
import ../../src/details { Details }
import ../../src/filing { Filing }
import ./form_dialog { FormButtons, FormDialog, NoteField }
import ./layout { Field }

table StatusChange | label: Str       | accept: Str | effect: Str {
  close            | "Close inquiry"  | "Close it"  | "It leaves the lists of people to ask, and can be reopened later."
  reopen           | "Reopen inquiry" | "Reopen it" | "Each yes stands as it did when the inquiry was closed."
  unbook           | "Reopen booking" | "Reopen it" | "Its planner can then revise it, and it has to be confirmed again."
}

table status_change(action: Action) -> StatusChange? {
  :close  => :close
  :reopen => :reopen
  :unbook => :unbook
  else    => none
}

type Task = renaming | handing_over | changing(StatusChange)

pub view InquiryMenu(inquiry: Details) {
  live allowed = inquiry.allowed
  var open_task: Task? = none

  if not @allowed.is_empty() {
    <menus.Menu aria-label="Manage">
      view label() { "Manage" <Icon name={icons.chevron_down}/> }
      if @allowed.has(:revise) {
        <menus.MenuItem on.click={@open_task = :renaming}>"Rename"</menus.MenuItem>
      }
      if @allowed.has(:hand_over) {
        <menus.MenuItem on.click={@open_task = :handing_over}>
          "Hand to another planner"
        </menus.MenuItem>
      }
      for change in @allowed.filter_map(status_change) key change {
        <menus.MenuItem on.click={@open_task = :changing(change)}>{change.label}</menus.MenuItem>
      }
    </menus.Menu>
  }
  match @open_task {
    some(:renaming) => <RenameDialog inquiry={inquiry} on.close={@open_task = none}/>
    some(:handing_over) => <HandOverDialog inquiry={inquiry} on.close={@open_task = none}/>
    some(:changing(change)) => <StatusDialog
      inquiry={inquiry}
      change={change}
      on.close={@open_task = none}
    />
    none => {}
  }
}

view RenameDialog(inquiry: Details, on.close) {
  var draft = Draft.of(inquiry.title)

  <FormDialog title="Rename this inquiry" on.close={on.close()}>
    <form
      edits={edit @draft}
      key={inquiry.id}
      on.submit={
        await Server.filing.retitle(inquiry.id, form)
        on.close()
      }
    >
      <Field label="Title" value={edit @draft} required autofocus/>
      <FormButtons accept="Save" on.cancel={on.close()}/>
    </form>
  </FormDialog>
}

// For an inquiry whose planner is disabled.
pub view HandOverNotice(inquiry: Details) {
  var is_handing_over = false

  <div class="alert warning row">
    <p>"{inquiry.planner}'s account is disabled. A director has to hand this inquiry over."</p>
    if inquiry.allowed.has(:hand_over) {
      <button class="end" aria-label="Hand over {inquiry.title}" on.click={@is_handing_over = true}>
        "Hand over"
      </button>
    }
  </div>
  if @is_handing_over {
    <HandOverDialog inquiry={inquiry} on.close={@is_handing_over = false}/>
  }
}

view HandOverDialog(inquiry: Details, on.close) {
  live decision = calls.deciding_on(inquiry.handover)
  live colleagues = Server.filing.colleagues()

  <FormDialog title="Hand over {inquiry.title}" on.close={on.close()}>
    <form
      on.submit={
        await Server.filing.hand_over(@decision.seen, form)
        on.close()
      }
    >
      <label>
        "New planner"
        <select name="planner_id" required>
          <option value="">"Choose someone"</option>
          for colleague in (@colleagues else []).filter(
            it => it.id != inquiry.handover.planner_id
          ) {
            <option value={colleague.id}>{colleague.name}</option>
          }
        </select>
      </label>
      <p class="muted">"{inquiry.planner} will no longer be able to change it."</p>
      <NoteField/>
      <FormButtons accept="Hand it over" on.cancel={on.close()}/>
    </form>
  </FormDialog>
}

view StatusDialog(inquiry: Details, change: StatusChange, on.close) {
  // This stays as it was when the dialog opened, so that a missed reopening is refused even once
  // the screen behind it has caught up.
  var status_changes = inquiry.filing.status_changes
  live decision = calls.deciding_on(Filing { ..inquiry.filing, status_changes: @status_changes })

  <FormDialog title="{change.label}?" on.close={on.close()}>
    <form
      on.submit={
        match change {
          :close => await Server.filing.close(@decision.seen, form)
          :reopen => await Server.filing.reopen(@decision.seen, form)
          :unbook => await Server.filing.unbook(@decision.seen, form)
        }
        on.close()
      }
    >
      if change is :unbook and inquiry.is_past {
        <p class="alert warning">
          "This wedding's date has passed. Once reopened, it can only be booked again for a new date."
        </p>
      } else {
        <p>{change.effect}</p>
      }
      <NoteField/>
      <FormButtons accept={change.accept} on.cancel={on.close()}/>
    </form>
  </FormDialog>
}
