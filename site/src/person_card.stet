// A decision maker on an inquiry's screen.
import avatar { Avatar }
import calls
import icons { Icon }
import widgets/dialog
import widgets/menus
import ../../src/deciders
import ../../src/details { Details, Person }
import ./person_dialog { EditPersonDialog }
import ./showing { TopicIcon }

pub view PersonCard(inquiry: Details, person: Person) {
  live profile = person.profile

  <li class="card person">
    <header>
      <Avatar name={@profile.name}/>
      <div class="who">
        <h3>{@profile.name}</h3>
        <small class="muted">{@profile.relation}</small>
      </div>
      if inquiry.allowed.has(:revise) { <PersonMenu id={inquiry.id} person={person}/> }
    </header>
    <ul class="topics" aria-label="Has a say in">
      for topic in @profile.topics key topic {
        <li class="badge"><TopicIcon topic={topic}/>{topic.label}</li>
      }
    </ul>
  </li>
}

view PersonMenu(id: Text, person: Person) {
  live name = person.profile.name
  live decision = calls.deciding_on(person.shown)
  var is_editing = false

  action remove() {
    skip if running

    detail = "The booking will no longer wait for their yes. The director will see that they were taken off."
    if await dialog.confirm(
      "Take {@name} off this inquiry?",
      detail: detail,
      accept: "Take off",
      is_destructive: true,
    ) {
      await Server.deciders.remove(id, @decision.seen)
    }
  }

  <menus.Menu class="ghost icon small" aria-label="More for {@name}">
    view label() { <Icon name={icons.ellipsis}/> }
    <menus.MenuItem on.click={@is_editing = true}>"Edit details and topics"</menus.MenuItem>
    <menus.MenuItem on.click={remove()}>"Take off this inquiry"</menus.MenuItem>
  </menus.Menu>
  if @is_editing {
    <EditPersonDialog
      id={id}
      person_id={person.shown.id}
      profile={person.profile}
      on.close={@is_editing = false}
    />
  }
}
