// Adding a decision maker, or editing one.
import editing { Draft }
import ../../share/terms { Topic }
import ../../src/deciders { Profile }
import ./form_dialog { FormButtons, FormDialog }
import ./layout { Field }

pub view AddPersonDialog(id: Text, on.close) {
  var draft = Draft<Profile>.blank()

  <FormDialog title="Add a decision maker" on.close={on.close()}>
    <form
      edits={edit @draft}
      key={id}
      on.submit={
        await Server.deciders.add(id, form)
        on.close()
      }
    >
      <ProfileFields profile={edit @draft}/>
      <FormButtons accept="Add them" on.cancel={on.close()}/>
    </form>
  </FormDialog>
}

pub view EditPersonDialog(id: Text, person_id: Text, profile: Profile, on.close) {
  var draft = Draft.of(profile)

  <FormDialog title="Edit {profile.name}" on.close={on.close()}>
    <form
      edits={edit @draft}
      key={person_id}
      on.submit={
        await Server.deciders.update(id, person_id, form)
        on.close()
      }
    >
      <ProfileFields profile={edit @draft}/>
      <p class="muted">
        "If they gain a topic after saying yes, they'll have to be asked about it. Once there's a proposal, the director is told of a new name or a lost topic."
      </p>
      <FormButtons accept="Save" on.cancel={on.close()}/>
    </form>
  </FormDialog>
}

view ProfileFields(edit profile: Draft<Profile>) {
  <div class="field-pair">
    <Field label="Name" value={edit @profile.name} required autocomplete="off" autofocus/>
    <Field
      label="Relation"
      value={edit @profile.relation}
      placeholder="Such as the bride's father"
    />
  </div>
  <fieldset>
    <legend>"Has a say in"</legend>
    <div class="row topic-boxes">
      for topic in Topic.all key topic {
        <label>
          <input type="checkbox" value={topic} checked={edit @profile.topics}/>
          {topic.label}
        </label>
      }
    </div>
  </fieldset>
}
