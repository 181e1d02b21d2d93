// The open sum's work and trouble, kept in step with the storage that the browser's tabs share.
part of session

live saved = storage.slot("place-blocks", Shelf(), on.outside_change: follow_other_tab())

pub var work = @saved.value.attempt_at(@problem).work
var trouble = @saved.value.attempt_at(@problem).trouble
pub live current = Attempt { work: @work, trouble: @trouble }

fn save() {
  changed = copy @current
  on_screen = copy @set
  @saved.change(it => it.keep(changed, on_screen))
}

// Each change saves the whole of the work, so it has to start from what another tab has done.
fn follow_other_tab() {
  if @saved.value.find(@work.problem) is some(kept) and kept != @current { take_up(kept) }
}

// One for each sum of the set. The open one is taken from the page, in case it couldn't be saved.
pub live attempts: List<Attempt> = (@set?.sums else []).map(sum => if sum == @work.problem {
  @current
} else {
  @saved.value.attempt_at(sum)
})

pub fn next_sum() -> Problem? {
  open = try @attempts.find_where(attempt => attempt.work.problem == @work.problem)
  @attempts[try progress.next_unfinished(@attempts, open + 1)].work.problem
}

pub fn has_finished(other: Problem) -> Bool { hint.is_done(@saved.value.attempt_at(other).work) }
