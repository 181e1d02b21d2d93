// The work that the browser keeps between visits.
import json { Json }
import ./mat { Move }
import ./paper { Paper }
import ./problem { Problem }
import ./work { Work }

const most_kept = 30

// The mat itself isn't saved. It's rebuilt from the moves, so saved text can't give a wrong one.
data Sheet { problem: Problem, moves: List<Move>, paper: Paper }
Sheet is Json

// The sum that was changed most recently is last.
pub type Shelf { sheets: List<Sheet> = [] }
pub Shelf is Json

pub fn Shelf.new() -> Shelf { Shelf {} }

pub fn Shelf.keep(edit self, work: Work) {
  @sheets.retain(sheet => sheet.problem != work.problem)
  @sheets.push(Sheet { problem: work.problem, moves: work.moves, paper: work.paper })
  if @sheets.size > most_kept { _ = @sheets.remove(0) }
}

pub fn Shelf.find(self, problem: Problem) -> Work? {
  sheet = try @sheets.first_where(sheet => sheet.problem == problem)
  Work.restore(problem, sheet.moves, sheet.paper)
}

// A problem that isn't on the shelf starts afresh.
pub fn Shelf.work_on(self, problem: Problem) -> Work { @find(problem) else Work(problem) }
