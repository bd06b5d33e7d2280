// The inquiry book.
import ../../src/book
import ./layout { Field, Shell }

view BookScreen() at "/" in Shell {
  live rows = await Server.book.list()

  <main class="flow">
    <h1>"Inquiry book"</h1>
    <form
      on.submit={
        _ = await Server.book.start(form)
        form.reset()
      }
    >
      <Field label="One partner" name="first" required/>
      <Field label="The other partner" name="second" required/>
      <button class="primary">"Start inquiry"</button>
    </form>
    <ul class="list">
      for row in @rows { <li>"{row.title} ({row.planner})"</li> }
    </ul>
  </main>
}
