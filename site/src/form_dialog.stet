// The frame and the buttons that each dialog with a form has.
import widgets/dialog
import ../../src/events { Channel }

pub view FormDialog(title: Str, on.close, children: view()) {
  <dialog.AlertDialog class="form-dialog" aria-label={title} on.close={on.close()}>
    <h2>{title}</h2>
    children()
  </dialog.AlertDialog>
}

pub view FormButtons(accept: Str, on.cancel) {
  <footer>
    <button class="primary">{accept}</button>
    <button type="button" on.click={on.cancel()}>"Cancel"</button>
  </footer>
}

pub view ChannelField() {
  <label>
    "How?"
    <select name="channel">
      for channel in Channel.all key channel {
        <option value={channel}>{channel.phrase}</option>
      }
    </select>
  </label>
}

// An ask or a no is for the version that its dialog opened on, and the server refuses any other.
pub view ReplacedWarning(version: Int, current: Int) {
  if version < current {
    <p class="alert warning">
      "Version {version} has been replaced, so this can't be logged. Cancel, and look at version {current}."
    </p>
  }
}

// The note goes in the inquiry's history.
pub view NoteField(label: Str = "Note") {
  <label>"{label} (optional)" <textarea name="note"></textarea></label>
}
