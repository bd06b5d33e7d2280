// The frame and the buttons that each dialog with a form has.
import widgets/dialog

pub view FormDialog(title: Str, on.close, children: view()) {
  <dialog.AlertDialog class="form-dialog" aria-label={title} on.close={on.close()}>
    <h2>{title}</h2>
    children()
  </dialog.AlertDialog>
}

pub view FormButtons(accept: Str, on.cancel) {
  <footer>
    <button class="primary">{accept}</button>
    <button type="button" on.click={on.cancel()}>"Cancel"</button>
  </footer>
}

// The note goes in the inquiry's history.
pub view NoteField() {
  <label>"Note (optional)" <textarea name="note"></textarea></label>
}
