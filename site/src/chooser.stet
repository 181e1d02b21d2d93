// The dialog for choosing a sum, and for sending one to someone else.
import icons { Icon }
import ./copying
import ./lessons { Lesson }
import ./modal { Modal }
import ./problem { Problem, Refusal }
import ./session

pub view Chooser(on.close, on.make_set) {
  fn choose(problem: Problem) {
    session.go_to(problem)
    on.close()
  }

  <Modal title="Choose a sum" on.close={on.close()}>
    <div class="lessons">
      for lesson in Lesson.all {
        is_done = session.has_finished(lesson.example())
        <button class="plain lesson" class.done={is_done} on.click={choose(lesson.example())}>
          <span>
            {lesson.title}
            if is_done { <Icon name={icons.circle_check} aria-label="Done"/> }
          </span>
          <b>{lesson.example().title()}</b>
          <small>{lesson.about}</small>
        </button>
      }
    </div>
    <OwnSum on.choose={choose(value)}/>
    <Sharing on.make_set={on.make_set()}/>
  </Modal>
}

view OwnSum(on.choose: Problem) {
  var start = ""
  var away = ""
  var refusal: Refusal? = none

  fn submit() {
    problem = Problem.read(@start, @away) catch Refusal(why) {
      @refusal = why
      return
    }

    on.choose(problem)
  }

  <form on.submit={submit()} on.input={@refusal = none}>
    <h3>"Or use tonight's homework"</h3>
    <div class="fields">
      <label>
        "Start with" <input inputmode="numeric" autocomplete="off" value={edit @start}/>
      </label>
      <label>"Take away" <input inputmode="numeric" autocomplete="off" value={edit @away}/></label>
      <button class="primary">"Set it out"</button>
    </div>
    if @refusal is some(refusal) { <p class="danger" role="alert">{refusal.message}</p> }
  </form>
}

view Sharing(on.make_set) {
  fn copy_link() {
    copying.copy_text("Link", session.link(), "The link is {session.link()}")
  }

  <div class="sharing">
    <p>
      <b>"Teachers: "</b>
      "send families a link that opens {session.work.problem.title()}, the sum that's on the mat, "
      "or one that opens several."
    </p>
    <button on.click={copy_link()}><Icon name={icons.link}/>"Copy link"</button>
    <button on.click={on.make_set()}><Icon name={icons.list_plus}/>"Make a set"</button>
  </div>
}
