// The note that a family copies and sends to the teacher.
import icons { Icon }
import ./copying
import ./modal { Modal }
import ./progress
import ./session

var is_open = false

// Back can leave the set while its note is open.
task close_with_set {
  restart on session.set

  @is_open = false
}

pub view NoteButton(...button) {
  <button on.click={@is_open = true} ...>"Note for the teacher"</button>
}

pub view NoteDialog() {
  live note = progress.note(session.attempts)

  if not @is_open { return }
  <Modal title="Note for the teacher" on.close={@is_open = false}>
    <p class="muted">"Copy this into a message. The page sends nothing by itself."</p>
    <pre class="note">{@note}</pre>
    <button
      class="primary copy"
      on.click={copying.copy_text("Note", @note, "Select the note, and copy it by hand.")}
    >
      <Icon name={icons.clipboard}/>"Copy note"
    </button>
  </Modal>
}
