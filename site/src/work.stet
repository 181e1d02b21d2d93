// All that has been done on one problem: the mat, the paper and the moves so far.
import ./mat { Mat, Move }
import ./paper { Paper, Stroke }
import ./places { Place }
import ./problem { Problem }

pub type Act = hand(Move) | pencil(Stroke)

pub type Work {
  pub readonly problem: Problem,
  pub readonly mat: Mat,
  pub readonly paper: Paper,
  pub readonly moves: List<Move>,
}
  claim @mat.start == @problem.start
  // The moves that marks are paired with account for every block. This is a sum, so their order
  // makes no difference to what a column holds.
  claim every place: Place {
    @mat.held(place) == @problem.top_digit(place) + @moves.sum(move => move.gain(place))
  }
  claim were_possible(@problem, @moves.filter(move => move is :split(_) | :join(_)))

// No trade went past the edge of the mat, or left a column with a negative count.
spec fn were_possible(problem: Problem, trades: [Move]) -> Bool {
  trades.all(trade => trade is not :split(:ones) | :join(:thousands))
    and every count in 0..=trades.size {
      every place: Place {
        problem.top_digit(place) + trades[..count].sum(move => move.gain(place)) >= 0
      }
    }
}

proof fn a_move_keeps_them_possible(problem: Problem, moves: [Move], next: Move) {
  spec trades = moves.filter(move => move is :split(_) | :join(_))

  require were_possible(problem, trades)

  claim if next is not :split(:ones) | :join(:thousands)
      and (every place: Place {
        problem.top_digit(place) + moves.sum(move => move.gain(place)) + next.gain(place) >= 0
      }) {
    were_possible(problem, trades + [next])
  }

  prove every place: Place {
    trades.sum(move => move.gain(place)) == moves.sum(move => move.gain(place))
  }
}

pub fn Work.new(problem: Problem) -> Work {
  Work { problem, mat: Mat(problem.start), paper: Paper(), moves: [] }
}

pub fn Work.restore(problem: Problem, moves: [Move], paper: Paper) -> Work {
  Work { ..Work(problem), paper }.after(moves.map(move => Act.hand(move)))
}

pub fn Work.is_fresh(self) -> Bool { self == Work(@problem) }

pub fn Work.apply(edit self, act: Act) {
  claim @problem == old @problem
  claim match act {
    :hand(move) => @mat == (old @mat).after(move) and @paper == old @paper
    :pencil(stroke) => @mat == old @mat and @paper == (old @paper).after(stroke)
  }

  claim @moves
    == old @moves + if act is :hand(move) and (old @mat).allows(move) { [move] } else { [] }

  match act {
    :hand(move) => {
      if not @mat.allows(move) { return }
      proof a_move_keeps_them_possible(@problem, @moves, move)
      @mat = @mat.after(move)
      @moves.push(move)
    }
    :pencil(stroke) => @paper.apply(stroke)
  }
}

pub fn Work.after(self, acts: [Act]) -> Work {
  var work = self
  for act in acts { work.apply(act) }
  work
}

test "a refused move isn't recorded" {
  work = Work(Problem { start: 403, away: 168 })
  expect work.after([:hand(:split(:tens)), :hand(:split(:hundreds))]).moves
    == [Move.split(:hundreds)]
}
