// An inquiry's history, under a form for adding a note to it.
import icons { Icon }
import locale
import widgets/relative_time { RelativeTime }
import ../../src/history { Kind, Line }

pub view HistoryList(id: Text, lines: List<Line>) {
  <form
    class="note-form"
    on.submit={
      await Server.history.add_note(id, form)
      form.reset()
    }
  >
    <div>
      <textarea
        name="note"
        aria-label="New note"
        placeholder="Who rang, and what did they say?"
      ></textarea>
    </div>
    <button>"Add note"</button>
  </form>
  <ol class="history">
    for line in lines {
      <li class="kind-{line.kind.name}">
        <span class="mark"><KindIcon kind={line.kind}/></span>
        <div>
          <p class="what">
            <strong>{line.by}</strong>
            " {line.text}"
            if line.reply_by is some(day) { ", for a reply by {locale.date(day)}" }
          </p>
          if line.by_director { <span class="badge role">"As a director"</span> }
          if not line.note.is_blank() { <blockquote>{line.note}</blockquote> }
        </div>
        <RelativeTime class="muted" at={line.at} is_past={true}/>
      </li>
    }
  </ol>
}

view KindIcon(kind: Kind) {
  match kind {
    :note => <Icon name={icons.message_square}/>
    :proposal => <Icon name={icons.file_pen_line}/>
    :people => <Icon name={icons.user_round}/>
    :ask => <Icon name={icons.hourglass}/>
    :yes => <Icon name={icons.check}/>
    :no => <Icon name={icons.x}/>
    :setback => <Icon name={icons.undo_2}/>
    :booking => <Icon name={icons.heart}/>
    :other => <Icon name={icons.book_open}/>
  }
}
