// A decision maker on an inquiry's screen: where they stand, and what they need to hear.
import avatar { Avatar }
import calls
import icons { Icon }
import locale
import widgets/dialog
import widgets/menus
import ../../src/deciders
import ../../src/details { Details }
import ../../src/inquiry { Asked }
import ../../src/standing { Person }
import ./ask_dialog { LogAskDialog }
import ./contact { ContactLinks }
import ./message { MessageButtons }
import ./no_dialogs { LogNoDialog, TakeBackNoDialog }
import ./no_list { NoList }
import ./person_dialog { EditPersonDialog }
import ./points { PointList, standing_text }
import ./yes_dialogs { LogYesDialog, TakeBackYesDialog }

type Task = editing | logging_ask | logging_yes | taking_back_yes | logging_no | taking_back_no

pub view PersonCard(inquiry: Details, person: Person) {
  live name = person.profile.name
  live current = inquiry.proposals.size
  live may_revise = inquiry.allowed.has(:revise)
  var open_task: Task? = none

  <li class="card person">
    <header>
      <Avatar name={@name}/>
      <div class="who">
        <h3>{@name}</h3>
        <small class="muted">{person.profile.relation}</small>
      </div>
      if @may_revise {
        <PersonMenu
          id={inquiry.id}
          person={person}
          current={@current}
          on.pick={@open_task = value}
        />
      }
    </header>
    <ContactLinks id={inquiry.id} person={person}/>
    <ul class="topics" aria-label="Has a say in">
      for topic in person.profile.topics key topic { <li class="badge">{topic.label}</li> }
    </ul>
    if person.asked is some(asked) { <ReplyBy asked={asked}/> }
    if not person.noes.is_empty() { <NoList noes={person.noes}/> }
    if @current > 0 {
      <div class="standing" class.agrees={person.agrees}>
        <p class="verdict">
          <Icon
            name={
              if person.agrees { icons.circle_check } else { icons.message_circle_question_mark }
            }
          />
          {standing_text(person, @current)}
        </p>
        if not person.agrees {
          <PointList person={person}/>
        } else if person.shown.yes_version != @current {
          <small>"None of their topics has changed since."</small>
        }
      </div>
      if @may_revise and not person.agrees {
        <NextSteps inquiry={inquiry} person={person} on.pick={@open_task = value}/>
      }
    }
    if @open_task is some(open_task) {
      <TaskDialog task={open_task} inquiry={inquiry} person={person} on.close={@open_task = none}/>
    }
  </li>
}

view ReplyBy(asked: Asked) {
  <p class="reply" class.overdue={asked is :overdue(_)}>
    <Icon name={icons.hourglass}/>
    match asked {
      :waiting(day) => "Waiting for a reply by {locale.date(day)}"
      :overdue(day) => "No reply by {locale.date(day)}"
    }
  </p>
}

// What the planner can do about someone who is left to ask.
view NextSteps(inquiry: Details, person: Person, on.pick: Task) {
  live name = person.profile.name

  <footer>
    <div class="row">
      if not person.noes.any(no => no.stands) {
        <MessageButtons inquiry={inquiry} person={person}/>
      }
      <button class="ghost end" aria-label="Log an ask of {@name}" on.click={on.pick(:logging_ask)}>
        <Icon name={icons.hourglass}/>
        "Log an ask"
      </button>
    </div>
    <div class="answers">
      <button aria-label="Log a no from {@name}" on.click={on.pick(:logging_no)}>
        <Icon name={icons.x}/>
        "Log their no"
      </button>
      <button aria-label="Log a yes from {@name}" on.click={on.pick(:logging_yes)}>
        <Icon name={icons.check}/>
        "Log their yes"
      </button>
    </div>
  </footer>
}

view PersonMenu(id: Text, person: Person, current: Int, on.pick: Task) {
  live name = person.profile.name
  live decision = calls.deciding_on(person.shown)

  action remove() {
    skip if running

    is_sure = await dialog.confirm(
      "Take {@name} off this inquiry?",
      detail: "The booking will no longer wait for their yes, and the director will see that they were taken off.",
      accept: "Take off",
      is_destructive: true,
    )
    if is_sure { await Server.deciders.remove(id, @decision.seen) }
  }

  <menus.Menu class="ghost icon small" aria-label="More for {@name}">
    view label() { <Icon name={icons.ellipsis}/> }
    <menus.MenuItem on.click={on.pick(:editing)}>"Edit details and topics"</menus.MenuItem>
    if person.shown.yes_version is some(version) {
      if person.agrees and version < current {
        <menus.MenuItem on.click={on.pick(:logging_yes)}>"Log a newer yes"</menus.MenuItem>
      }
      <menus.MenuItem on.click={on.pick(:taking_back_yes)}>"Take back their yes"</menus.MenuItem>
    }
    if person.agrees {
      <menus.MenuItem on.click={on.pick(:logging_no)}>"Log a no"</menus.MenuItem>
    }
    if not person.noes.is_empty() {
      <menus.MenuItem on.click={on.pick(:taking_back_no)}>
        "Take back their latest no"
      </menus.MenuItem>
    }
    <menus.MenuItem on.click={remove()}>"Take off this inquiry"</menus.MenuItem>
  </menus.Menu>
}

view TaskDialog(task: Task, inquiry: Details, person: Person, on.close) {
  match task {
    :editing => <EditPersonDialog
      id={inquiry.id}
      person_id={person.shown.id}
      profile={person.profile}
      on.close={on.close()}
    />
    :logging_ask => <LogAskDialog
      id={inquiry.id}
      person={person}
      proposals={inquiry.proposals}
      on.close={on.close()}
    />
    :logging_yes => <LogYesDialog
      id={inquiry.id}
      person={person}
      proposals={inquiry.proposals}
      on.close={on.close()}
    />
    :taking_back_yes => <TakeBackYesDialog id={inquiry.id} person={person} on.close={on.close()}/>
    :logging_no => <LogNoDialog
      id={inquiry.id}
      person={person}
      proposals={inquiry.proposals}
      on.close={on.close()}
    />
    :taking_back_no => <TakeBackNoDialog id={inquiry.id} person={person} on.close={on.close()}/>
  }
}
