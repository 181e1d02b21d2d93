// The work that the browser keeps between visits.
import json { Json }
import ./attempt { Attempt, Trouble }
import ./mat { Move }
import ./paper { Paper }
import ./practice { PracticeSet }
import ./problem { Problem }
import ./work { Work }

const most_kept = 30

// The mat itself isn't saved. It's rebuilt from the moves, so saved text can't give a wrong one.
data Sheet { problem: Problem, moves: List<Move>, paper: Paper, trouble: Trouble = Trouble {} }
Sheet is Json

// The sum that was changed most recently is last.
pub type Shelf { sheets: List<Sheet> = [], last_set: List<Problem> = [] }
pub Shelf is Json

pub fn Shelf.new() -> Shelf { Shelf {} }

pub fn Shelf.open_set(edit self, set: PracticeSet) { @last_set = set.sums }

// `on_screen` is the set that's being worked in. Another may have been opened since, in a second
// tab or before going Back.
pub fn Shelf.keep(edit self, attempt: Attempt, on_screen: PracticeSet?) {
  // Saving one sum never drops another from the set on the screen, or from the last opened.
  claim @last_set == old @last_set
  claim every sheet in old @sheets {
    is_on_screen = on_screen is some(set) and set.sums.has(sheet.problem)
    is_spared = is_on_screen or @last_set.has(sheet.problem)
    if is_spared and sheet.problem != attempt.work.problem { @sheets.has(sheet) }
  }

  Attempt { work, trouble } = attempt
  spared = @last_set + (on_screen?.sums else [])
  @sheets.retain(sheet => sheet.problem != work.problem)
  if @sheets.size >= most_kept
      and @sheets.find_where(sheet => not spared.has(sheet.problem)) is some(oldest) {
    _ = @sheets.remove(oldest)
  }

  @sheets.push(Sheet { problem: work.problem, moves: work.moves, paper: work.paper, trouble })
}

pub fn Shelf.find(self, problem: Problem) -> Attempt? {
  sheet = try @sheets.first_where(sheet => sheet.problem == problem)
  Attempt { work: Work.restore(problem, sheet.moves, sheet.paper), trouble: sheet.trouble }
}

// A problem that isn't on the shelf starts afresh.
pub fn Shelf.attempt_at(self, problem: Problem) -> Attempt {
  @find(problem) else Attempt { work: Work(problem) }
}
