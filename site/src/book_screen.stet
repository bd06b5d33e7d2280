// The inquiry book.
import icons { Icon }
import router
import ../../src/book
import ./form_dialog { FormButtons, FormDialog }
import ./layout { Field, Shell }

view BookScreen() at "/" in Shell {
  live rows = await Server.book.list()
  var is_starting = false

  <title>"Inquiry book"</title>
  <main class="flow">
    <header>
      <h1>"Inquiry book"</h1>
      <button class="primary" on.click={@is_starting = true}>
        <Icon name={icons.plus}/>
        "New inquiry"
      </button>
    </header>
    <ul class="list">
      for row in @rows {
        <li><a href="/inquiries/{row.id}">"{row.title} ({row.planner})"</a></li>
      }
    </ul>
  </main>
  if @is_starting { <StartDialog on.close={@is_starting = false}/> }
}

view StartDialog(on.close) {
  <FormDialog title="Who's getting married?" on.close={on.close()}>
    <form
      on.submit={
        id = await Server.book.start(form)
        router.push("/inquiries/{id}")
      }
    >
      <Field label="One partner" name="first" required autocomplete="off" autofocus/>
      <Field label="The other partner" name="second" required autocomplete="off"/>
      <p class="muted">
        "You'll be their planner. Both get a say in everything, and you can add parents next."
      </p>
      <FormButtons accept="Start inquiry" on.cancel={on.close()}/>
    </form>
  </FormDialog>
}
