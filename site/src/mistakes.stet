// Tells a mistake from a mark that's only early.
//
// A *stray* is a mark with no partner. It's *early* if finishing the mat by the hints would give it
// one, and is otherwise a *mistake*. That goes for every kind of mark, answer digits included.
import ./pairing { is_stray }
import ./paper { Mark }
import ./route
import ./school
import ./work { Work }

pub fn mistakes(work: Work) -> List<Mark> {
  claim every mark: Mark {
    result.has(mark) == (is_stray(work, mark) and is_stray(with_mat_finished(work), mark))
  }

  // A right mark is never a mistake, whatever has or hasn't been done on the mat.
  claim every mark in result { not school.is_right(work.problem, work.paper, mark) }

  // A wrong digit or a little 1 always is, and so is any stray once the mat is finished.
  claim every mark: Mark {
    if mark is :answer(_) | :payback(_) and work.paper.has(mark) {
      result.has(mark) == not school.is_right(work.problem, work.paper, mark)
    }
  }

  claim if route.is_finished(work.problem, work.mat) {
    every mark: Mark { result.has(mark) == is_stray(work, mark) }
  }

  finished = with_mat_finished(work)
  prove every mark: Mark {
    if school.is_right(work.problem, work.paper, mark) { pairing.has_partner(finished, mark) }
  } by {
    pairing.a_right_mark_fits_every_finished_mat(finished, mark)
  }

  pairing.strays(work).filter(mark => pairing.partners(finished, mark).is_empty())
}

pub fn with_mat_finished(work: Work) -> Work {
  claim result.problem == work.problem and result.paper == work.paper
  claim route.is_finished(work.problem, result.mat)
  claim if route.is_finished(work.problem, work.mat) { result == work }
  claim result.moves == work.moves + route.moves_to_finish(work.problem, work.mat)

  rest = route.moves_to_finish(work.problem, work.mat)
  var finished = work
  for at, move in rest {
    invariant finished.mat == work.mat.after_all(rest[..at])

    finished.apply(:hand(move))
  }

  finished
}
