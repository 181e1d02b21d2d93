// The strip that shows how far each sum of a set has got.
import browser
import icons { Icon }
import ./note_view { NoteButton }
import ./progress
import ./session

pub view Strip() {
  var hides_left = false
  var hides_right = false

  // The widths are rounded, so either end may seem up to a pixel away.
  fn find_hidden() {
    row = document.element("ol#sums")
    @hides_left = row.scroll_left > 1.0
    @hides_right = F64(row.scroll_width - row.client_width) - row.scroll_left > 1.0
  }

  // The row's width follows the window, and a sum's follows its state.
  fn watch_width(element: HTMLElement) { ResizeObserver(_ => find_hidden()).observe(element) }

  // A long set scrolls sideways.
  task show_open_sum {
    restart on session.work.problem

    Window.scroll_into_view("sum-{session.work.problem.slug()}")
  }

  <section class="strip" aria-label="Practice set">
    <p class="summary" role="status">{progress.summary(session.attempts)}</p>
    <div class="sums">
      <ol id="sums" on.mount={watch_width(element)} on.scroll={find_hidden()}>
        for attempt in session.attempts key attempt.work.problem {
          problem = attempt.work.problem
          state = progress.state_of(attempt)
          <li id="sum-{problem.slug()}" on.mount={watch_width(element)}>
            <button
              class="plain pick {state.name}"
              aria-label="{problem.title()}: {state.words}"
              aria-current={if problem == session.work.problem { "true" }}
              on.click={session.pick(problem)}
            >
              <b>{problem.title()}</b>
              <small>
                if state == :done { <Icon name={icons.check}/> }{state.words}
              </small>
            </button>
          </li>
        }
      </ol>
      if @hides_left {
        <span class="more left"><Icon name={icons.chevrons_left}/></span>
      }
      if @hides_right {
        <span class="more right"><Icon name={icons.chevrons_right}/></span>
      }
    </div>
    <NoteButton/>
  </section>
}
