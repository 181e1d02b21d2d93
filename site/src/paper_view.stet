// The written column sum.
import browser
import ./cursor
import ./mistakes { mistakes }
import ./pairing
import ./paper { Mark, Stroke }
import ./places { Number, Place }
import ./session
import ./tags { StrayTag, Tag }
import ./top_numbers

live mistaken = mistakes(session.work)

pub view PaperView() {
  <section class="paper light" aria-label="The written sum">
    <h2>{session.work.problem.title()}</h2>
    <div class="sum">
      <span class="minus" aria-hidden="true">"−"</span>
      for place in session.work.problem.columns() {
        <div
          class="digits place-{place.name}"
          id="written-{place.name}"
          role="group"
          aria-label="Written {place.name}"
        >
          <abbr title={place.title}>{place.initial}</abbr>
          <TopNumbers place={place}/>
          <BottomDigit place={place}/>
          <AnswerDigit place={place}/>
        </div>
      }
    </div>
    <p class="how">
      "Tap a top number to cross it out, or again to erase that. The answer goes under the line."
    </p>
  </section>
}

fn draw(stroke: Stroke) { session.perform(:pencil(stroke)) }

fn is_hinted(mark: Mark) -> Bool {
  session.hinted is some(:pencil(stroke)) and session.work.paper.target(stroke) == mark
}

// This only moves the focus. Leaving its field is what enters a number.
fn move_on(typed: Mark) {
  if not cursor.enters_itself(session.work, typed) { return }
  next = cursor.next_field(session.work, typed)
  Window.focus(if next is some(mark) { field_id(mark) } else { rest_id(typed) })
}

// A column's top numbers share one id, since only one of them is a field at a time.
fn field_id(mark: Mark) -> HtmlName {
  if mark is :answer(place) { "answer-{place.name}" } else { "rewrite-{mark.column().name}" }
}

fn rest_id(mark: Mark) -> HtmlName { "after-{field_id(mark)}" }

// The focus rests just after a field when no other is to have it, so that Tab goes on from there.
// On the new number's button, an Enter pressed out of habit would cross that number out.
view PencilRest(after: Mark) {
  <span class="rest" id={rest_id(after)} tabindex="-1"></span>
}

// The printed digit and the numbers written above it. The highest is a field while it's blank,
// being typed or wrong. After that it's a button, like the rest. A tap crosses it out either way,
// unless it's wrong.
view TopNumbers(place: Place) {
  live column = session.work.paper.column(place)
  live open_level = level_of_field(place)

  <div class="tops">
    for level in 0..=(@open_level else @column.rewrites.size) {
      <TopNumber place={place} level={level}/>
    }
    if @open_level is some(level) {
      <div class="cell" key={level}>
        <NumberField
          mark={:rewrite(place, level)}
          class.hinted={is_hinted(:rewrite(place, level)) or is_hinted(:crossing(place, level + 1))}
          aria-label="New number of {place.name}"
          on.write={draw(:rewrite(place, level, value))}
          on.click={
            if not @column.is_top_crossed and not is_wrong(place, level) { cross_out(place) }
          }
        />
        <Partners
          mark={
            if @column.is_top_crossed { :crossing(place, level) } else { :rewrite(place, level) }
          }
        />
      </div>
    }
    <PencilRest after={:rewrite(place, 0)}/>
  </div>
}

fn level_of_field(place: Place) -> Size? {
  column = session.work.paper.column(place)
  level = try Size.of(column.crossings() - 1)
  is_typing = session.being_typed == Mark.rewrite(place, level)
  if column.is_top_crossed or is_typing or is_wrong(place, level) { level } else { none }
}

fn is_wrong(place: Place, level: Size) -> Bool { @mistaken.has(:rewrite(place, level)) }

fn cross_out(place: Place) {
  draw(:cross_out(place))
  Window.focus(field_id(:rewrite(place, session.work.paper.column(place).rewrites.size)))
}

view TopNumber(place: Place, level: Size) {
  live number = top_numbers.number_at(session.work, place, level)
  live is_crossed = level < session.work.paper.column(place).crossings()

  <div class="cell">
    <button
      class="plain figure"
      class.penciled={level > 0}
      class.crossed={@is_crossed}
      class.hinted={is_hinted(:crossing(place, level))}
      aria-label="Cross out {place.amount(@number)}"
      aria-pressed={@is_crossed}
      on.click={if @is_crossed { draw(:erase(:crossing(place, level))) } else { cross_out(place) }}
    >
      "{@number}"
    </button>
    if level > 0 { <Partners mark={:rewrite(place, level - 1)}/> }
  </div>
}

// Parents who learned to "borrow and pay back" reach for this digit, so it takes their little 1.
view BottomDigit(place: Place) {
  live problem = session.work.problem
  live is_paid_back = session.work.paper.column(place).is_paid_back

  <div class="cell bottom">
    if place.worth <= @problem.away {
      <button
        class="plain figure"
        aria-label="{place.amount(@problem.bottom_digit(place))} to take away: add a little 1"
        class.hinted={is_hinted(:payback(place))}
        aria-pressed={@is_paid_back}
        on.click={draw(if @is_paid_back { :erase(:payback(place)) } else { :pay_back(place) })}
      >
        "{@problem.bottom_digit(place)}"
        if @is_paid_back { <sub class="penciled">"1"</sub> }
      </button>
      <Partners mark={:payback(place)}/>
    }
  </div>
}

view AnswerDigit(place: Place) {
  <div class="cell answer">
    <NumberField
      mark={:answer(place)}
      class.hinted={is_hinted(:answer(place))}
      aria-label="Answer: {place.name}"
      on.write={draw(:answer(place, value))}
    />
    <Partners mark={:answer(place)}/>
    <PencilRest after={:answer(place)}/>
  </div>
}

// The field in which a mark's number is typed. Anything but a number that the mat could hold is
// ignored.
view NumberField(mark: Mark, on.write: Number, ...input) {
  live text: Text = if session.work.paper.number(mark) is some(written) { "{written}" } else { "" }

  fn read(typed: Str, input_type: Str) {
    if is_browser_undo(input_type) { return }
    if typed.is_blank() { return draw(:erase(mark)) }
    if typed.trim().parse_digits(10) is some(parsed) and Number.of(parsed) is some(written) {
      on.write(written)

      // Deleting never moves the cursor on.
      if input_type.starts_with("insert") { move_on(mark) }
    }
  }

  // A top number that's right becomes a button once it's entered, so the focus has to rest.
  fn press_enter(press: KeyEvent) {
    session.tell_typing(:enter_key)
    :rewrite(place, _) = mark else return
    press.prevent_default()
    if level_of_field(place) is none { Window.focus(rest_id(mark)) }
  }

  // A field is also blurred when the parent looks at another tab, window or app. It's then still
  // the page's active element.
  fn lose_focus() {
    is_still_active = document.active_element?.id == field_id(mark)
    session.tell_typing(if is_still_active { :look_away } else { :leave_field })
  }

  <input
    id={field_id(mark)}
    class="penciled"
    inputmode="numeric"
    autocomplete="off"
    value={@text}
    on.focus={session.tell_typing(:come_to_field)}
    on.beforeinput={if is_browser_undo(event.input_type) { event.prevent_default() }}
    on.input={read(value, event.input_type)}
    on.blur={lose_focus()}
    on.keydown.enter={press_enter(event)}
    ...
  />
}

// The browser's own undo and redo know only what was typed, in whichever field, so they're refused.
// Where that can't be done beforehand, the field goes back to the number that's on the paper.
fn is_browser_undo(input_type: Str) -> Bool { input_type.starts_with("history") }

view Partners(mark: Mark) {
  live steps = pairing.partners(session.work, mark)

  if not session.work.paper.marks(mark.column()).has(mark) { return }
  <span class="tags">
    for step in @steps key step { <Tag step={step}/> }
    if @steps.is_empty() { <StrayTag is_early={not @mistaken.has(mark)}/> }
  </span>
}
