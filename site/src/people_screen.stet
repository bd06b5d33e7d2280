// The directors' list of accounts. For anyone else the query is refused, and they get the error
// page.
import avatar { Avatar }
import widgets/toasts
import ../../share/wording { listed }
import ../../src/people { Person }
import ../../src/roles { Role }
import ./layout { Field, Shell }

view PeopleScreen() at "/people" in Shell {
  live everyone = await Server.people.list()

  <title>"Team"</title>
  <main class="flow">
    <header>
      <hgroup>
        <h1>"Team"</h1>
        <p>"Everyone here can read the book. Couples and their families don't sign in."</p>
      </hgroup>
    </header>
    <div class="columns">
      <ul class="list wide team">
        for person in @everyone { <PersonRow person={person}/> }
      </ul>
      <InvitationForm/>
    </div>
  </main>
}

view InvitationForm() {
  <form
    class="card"
    on.submit={
      await Server.people.invite(form)
      form.reset()
      toasts.show("The invitation is on its way.", kind: :success)
    }
  >
    <h2>"Invite a colleague"</h2>
    <Field label="Their name" name="name" required autocomplete="off"/>
    <Field label="Their email" name="email" type="email" required autocomplete="off"/>
    <label>
      "Their role"
      <select name="role">
        <option value={Role.planner}>"Planner"</option>
        <option value={Role.director}>"Director"</option>
      </select>
    </label>
    <p class="muted">
      "A director confirms bookings, and can demote or disable any other director, including you."
    </p>
    <button class="primary">"Invite"</button>
  </form>
}

view PersonRow(person: Person) {
  live given_up = person.former_names.filter(name => name != person.name).map(name => Text(name))

  <li tabindex="-1">
    <Avatar name={person.name}/>
    <div>
      {person.name}
      <small>"{person.email}, {person.role.name}"</small>
      if not @given_up.is_empty() { <small>"Formerly {listed(@given_up)}"</small> }
    </div>
    if person.is_invited { <span class="badge">"Invited"</span> }
    if person.is_disabled { <span class="badge">"Disabled"</span> }
    if person.may_change {
      for role in Role.all.filter(it => it != person.role) key role {
        <button
          class="ghost small"
          aria-label="Make {person.email} {role.name}"
          on.click={report_ended(await Server.people.set_role(person.id, role))}
        >
          "Make {role.name}"
        </button>
      }
      verb = if person.is_disabled { "Enable" } else { "Disable" }
      <button
        class="ghost small"
        aria-label="{verb} {person.email}"
        on.click={report_ended(await Server.people.set_disabled(person.id, not person.is_disabled))}
      >
        {verb}
      </button>
      if person.is_invited {
        <button
          class="ghost small"
          aria-label="Delete {person.email}"
          on.click={await Server.people.withdraw(person.id)}
        >
          "Delete"
        </button>
      }
    }
  </li>
}

fn report_ended(count: Int) {
  if count > 0 {
    toasts.show("{count.with_noun("invitation was", "invitations were")} ended.")
  }
}
