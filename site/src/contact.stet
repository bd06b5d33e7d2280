// A decision maker's phone and email, for those who may see them.
import editing { Draft }
import icons { Icon }
import ../../src/contacts { Contact }
import ../../src/standing { Person }
import ./form_dialog { FormButtons, FormDialog }
import ./layout { Field }

pub view ContactLinks(id: Text, person: Person) {
  var is_editing = false

  contact = person.contact else return

  label = "Contact details for {person.profile.name}"

  <div class="contact">
    if contact == Contact {} {
      <button class="link" aria-label={label} on.click={@is_editing = true}>
        "Add phone or email"
      </button>
    } else {
      <div>
        if contact.phone is some(phone) {
          <a href={Href.tel(phone)}><Icon name={icons.phone}/>{phone}</a>
        }
        if contact.email is some(address) {
          to: Text = "{address}"
          <a href="mailto:{to}"><Icon name={icons.mail}/>{to}</a>
        }
      </div>
      <button
        class="ghost icon small"
        data-tip="Edit phone and email"
        aria-label={label}
        on.click={@is_editing = true}
      >
        <Icon name={icons.pencil}/>
      </button>
    }
  </div>
  if @is_editing {
    <ContactDialog id={id} person={person} contact={contact} on.close={@is_editing = false}/>
  }
}

view ContactDialog(id: Text, person: Person, contact: Contact, on.close) {
  var draft = Draft.of(contact)

  <FormDialog title="How to reach {person.profile.name}" on.close={on.close()}>
    <form
      edits={edit @draft}
      key={person.shown.id}
      data-never-store=""
      on.submit={
        await Server.contacts.update(id, person.shown.id, form)
        on.close()
      }
    >
      <Field label="Phone" type="tel" value={edit @draft.phone} autocomplete="off" autofocus/>
      <Field label="Email" type="email" value={edit @draft.email} autocomplete="off"/>
      <p class="muted">"Only this inquiry's planner and the directors see these."</p>
      <FormButtons accept="Save" on.cancel={on.close()}/>
    </form>
  </FormDialog>
}
