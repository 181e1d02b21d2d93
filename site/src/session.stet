// The sum that's on the page.
import browser
import router
import storage
import extra/undo
import ./hint
import ./lessons { Lesson }
import ./practice { PracticeSet }
import ./problem { Problem }
import ./shelf { Shelf }
import ./work { Act, Work }

// The address says which sum it is, so that a teacher can link to one.
live linked = Problem.from_slug(router.query("sum") else "")
live problem = @linked else Lesson.one_trade.example()
pub live is_link_damaged = router.query("sum") is not none and @linked is none

live saved = storage.slot("place-blocks", Shelf(), on.outside_change: follow_other_tab())

pub var work = @saved.value.work_on(@problem)
pub var history = undo.History<Work>.new()

// What has just been done, for the page to animate and talk about.
pub var latest: Act? = none

pub var wants_hints = false

// The hint is worked out afresh after every change, so it can't be left over from an earlier mat.
pub live hinted: Act? = if @wants_hints { hint.next_act(@work) } else { none }
pub live is_done = hint.is_done(@work)

task follow_address {
  restart on @problem

  take_up(@saved.value.work_on(@problem))
  @wants_hints = false
}

// Each change saves the whole of the work, so it has to start from what another tab has done.
fn follow_other_tab() {
  if @saved.value.find(@work.problem) is some(kept) and kept != @work { take_up(kept) }
}

fn take_up(take kept: Work) {
  @work = kept
  @history.clear()
  @latest = none
}

pub fn go_to(next: Problem) { router.push("?sum={next.slug()}") }

pub fn link() -> Text { "{page_address()}?sum={@problem.slug()}" }

pub fn set_link(set: PracticeSet) -> Text { "{page_address()}?set={set.slug()}" }

fn page_address() -> Text { "{window.location.origin}{window.location.pathname}" }

pub fn toggle_hints() { @wants_hints = not @wants_hints }

pub fn follow_hint() {
  finish_number()
  if @hinted is some(act) { perform(act) }
}

pub fn perform(act: Act) {
  before = copy @work
  @work.apply(act)
  if @work == before { return }
  if not is_retyping(act) { @history.record(before) }
  note_change(act)
}

// The keystrokes of one number are undone together.
fn is_retyping(act: Act) -> Bool {
  (some(:pencil(earlier)), :pencil(stroke)) = (@latest, act) else return false
  earlier.is_number()
    and stroke.is_number()
    and @work.paper.target(earlier) == @work.paper.target(stroke)
}

// Whatever is written next is a step of its own for Undo, even in the same field.
pub fn finish_number() {
  if @latest is some(:pencil(_)) { @latest = none }
}

pub fn step_back() {
  if @history.undo(edit @work) { note_change(none) }
}

pub fn start_over() {
  @history.record(@work)
  @work = Work(@work.problem)
  note_change(none)
}

fn note_change(act: Act?) {
  @latest = act
  changed = copy @work
  @saved.change(it => it.keep(changed))
}

pub fn has_finished(other: Problem) -> Bool { hint.is_done(@saved.value.work_on(other)) }
