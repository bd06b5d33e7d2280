// The directors' list of accounts. For anyone else the query is refused, and they get the error
// page.
import avatar { Avatar }
import widgets/toasts
import ../../share/wording { listed }
import ../../src/people { TeamMember }
import ../../src/roles { Role }
import ./layout { Field, Shell }

view PeopleScreen() at "/people" in Shell {
  live everyone = await Server.people.list()

  <title>"Team"</title>
  <main class="flow">
    <header>
      <hgroup>
        <h1>"Team"</h1>
        <p>"Everyone here can read the book. Couples and their families don't sign in."</p>
      </hgroup>
    </header>
    <div class="columns">
      <ul class="list wide team">
        for member in @everyone { <MemberRow member={member}/> }
      </ul>
      <InvitationForm/>
    </div>
  </main>
}

view InvitationForm() {
  <form
    class="card"
    on.submit={
      await Server.people.invite(form)
      form.reset()
      toasts.show("The invitation is on its way.", kind: :success)
    }
  >
    <h2>"Invite a colleague"</h2>
    <Field label="Their name" name="name" required autocomplete="off"/>
    <Field label="Their email" name="email" type="email" required autocomplete="off"/>
    <label>
      "Their role"
      <select name="role">
        <option value={Role.planner}>"Planner"</option>
        <option value={Role.director}>"Director"</option>
      </select>
    </label>
    <p class="muted">
      "A director confirms bookings, and can demote or disable any other director, including you."
    </p>
    <button class="primary">"Invite"</button>
  </form>
}

view MemberRow(member: TeamMember) {
  live given_up = member.former_names.filter(name => name != member.name).map(name => Text(name))

  <li tabindex="-1">
    <Avatar name={member.name}/>
    <div>
      {member.name}
      <small>"{member.email}, {member.role.name}"</small>
      if not @given_up.is_empty() { <small>"Formerly {listed(@given_up)}"</small> }
    </div>
    if member.is_invited { <span class="badge">"Invited"</span> }
    if member.is_disabled { <span class="badge">"Disabled"</span> }
    if member.may_change {
      for role in Role.all.filter(it => it != member.role) key role {
        <button
          class="ghost small"
          aria-label="Make {member.email} {role.name}"
          on.click={report_ended(await Server.people.set_role(member.id, role))}
        >
          "Make {role.name}"
        </button>
      }
      verb = if member.is_disabled { "Enable" } else { "Disable" }
      <button
        class="ghost small"
        aria-label="{verb} {member.email}"
        on.click={report_ended(await Server.people.set_disabled(member.id, not member.is_disabled))}
      >
        {verb}
      </button>
      if member.is_invited {
        <button
          class="ghost small"
          aria-label="Delete {member.email}"
          on.click={await Server.people.withdraw(member.id)}
        >
          "Delete"
        </button>
      }
    }
  </li>
}

fn report_ended(count: Int) {
  if count > 0 {
    toasts.show("{count.with_noun("invitation was", "invitations were")} ended.")
  }
}
