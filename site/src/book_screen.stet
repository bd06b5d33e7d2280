// The inquiry book.
import icons { Icon }
import router
import extra/data_table { Query }
import ../../src/book { BookRow }
import ./book_table { BookTable }
import ./form_dialog { FormButtons, FormDialog }
import ./layout { Field, Shell }
import ./showing { money }

view BookScreen(
  edit search: Text = "",
  edit filter: Text = "",
  edit sort: Text = "",
  edit page: Int = 1,
  edit page_size: Int = 25,
) at "/" in Shell {
  live rows = await Server.book.list()
  live query = Query {
    search: @search,
    filter: @filter,
    sort: @sort,
    page: @page,
    page_size: @page_size,
  }

  var is_starting = false

  <title>"Inquiry book"</title>
  <main class="flow">
    <header>
      <h1>"Inquiry book"</h1>
      <button class="primary" on.click={@is_starting = true}>
        <Icon name={icons.plus}/>
        "New inquiry"
      </button>
    </header>
    if @rows.is_empty() {
      <div class="empty">
        <Icon name={icons.heart_handshake}/>
        <h2>"The book is empty"</h2>
        <p>
          "Start an inquiry when a couple gets in touch, and it'll keep track of who has said yes to what."
        </p>
      </div>
    } else {
      <Totals rows={@rows}/>
      <BookTable
        rows={@rows}
        query={@query}
        on.query={(@search, @filter, @sort, @page, @page_size) = value.parts()}
      />
    }
  </main>
  if @is_starting { <StartDialog on.close={@is_starting = false}/> }
}

view Totals(rows: List<BookRow>) {
  live open_count = rows.count(row => row.stage is not :booked | :closed)
  live to_ask_now = rows.filter(row => row.stage is :asking).sum(row => row.to_ask_now)
  live upcoming = rows.filter(row => row.stage is :booked and not row.is_past)

  <dl class="stats">
    <div><dt>"Open inquiries"</dt><dd>{@open_count}</dd></div>
    <div><dt>"People to ask"</dt><dd>{@to_ask_now}</dd></div>
    <div><dt>"Ready to confirm"</dt><dd>{rows.count(row => row.stage is :ready)}</dd></div>
    <div><dt>"Booked ahead"</dt><dd>{money(@upcoming.sum(row => row.price else 0))}</dd></div>
  </dl>
}

view StartDialog(on.close) {
  <FormDialog title="Who's getting married?" on.close={on.close()}>
    <form
      on.submit={
        id = await Server.book.start(form)
        router.push("/inquiries/{id}")
      }
    >
      <Field label="One partner" name="first" required autocomplete="off" autofocus/>
      <Field label="The other partner" name="second" required autocomplete="off"/>
      <p class="muted">
        "You'll be their planner. Both get a say in everything, and you can add parents next."
      </p>
      <FormButtons accept="Start inquiry" on.cancel={on.close()}/>
    </form>
  </FormDialog>
}
