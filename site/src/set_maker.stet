// The dialog where a teacher turns a list of sums into one link.
import icons { Icon }
import ./copying
import ./modal { Modal }
import ./practice { PracticeSet, SetRefusal, most_sums }
import ./session

type Outcome = unsent | refused(SetRefusal) | made(link: Text)

pub view SetMaker(on.close) {
  var lines = ""
  var outcome = Outcome.unsent

  fn submit() {
    set = PracticeSet.read(@lines) catch SetRefusal(why) {
      @outcome = :refused(why)
      return
    }

    link = session.set_link(set)
    @outcome = :made(link)
    copying.copy_text("Link", link, "Select the link, and copy it by hand.")
  }

  <Modal title="Make a set" on.close={on.close()}>
    <form on.submit={submit()} on.input={@outcome = :unsent}>
      <label>
        "Sums, one to a line"
        <textarea autofocus placeholder="58 - 23" value={edit @lines}></textarea>
      </label>
      <p class="muted">
        "Type or paste up to {most_sums}. Families open them all from one link, "
        "and can copy a note to send back to you."
      </p>
      match @outcome {
        :unsent => {}
        :refused(why) => <p class="danger" role="alert">{why.message()}</p>
        :made(link) => <p class="made">{link}</p>
      }
      <button class="primary"><Icon name={icons.link}/>"Copy link"</button>
    </form>
  </Modal>
}
