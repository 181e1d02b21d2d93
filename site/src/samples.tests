// Short ways for tests to describe a piece of work.
import ./mat { Move }
import ./places { Number, Place }
import ./problem { Problem }
import ./work { Act, Work }

pub fn moved(start: Number, away: Number, moves: [Move]) -> Work {
  Work(Problem { start, away }).after(moves.map(move => Act.hand(move)))
}

// Crosses out and rewrites a column's top number, once for each of `numbers`.
pub fn rewriting(place: Place, numbers: [Number]) -> List<Act> {
  var acts = List<Act>()
  for level, number in numbers {
    acts.push(:pencil(:cross_out(place)))
    acts.push(:pencil(:rewrite(place, level, number)))
  }

  acts
}
