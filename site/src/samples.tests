// Short ways for tests to describe a piece of work.
import ./mat { Move }
import ./places { Number, Place }
import ./problem { Problem }
import ./work { Act, Work }

pub fn moved(start: Number, away: Number, moves: [Move]) -> Work {
  Work(Problem { start, away }).after(moves.map(move => Act.hand(move)))
}

// Crosses out and rewrites a column's top number, once for each of `numbers`.
pub fn rewriting(place: Place, numbers: [Number]) -> List<Act> {
  var acts = List<Act>()
  for level, number in numbers {
    acts.push(:pencil(:cross_out(place)))
    acts.push(:pencil(:rewrite(place, level, number)))
  }

  acts
}

// What a wandering parent might do. The numbers are near those on the mat, so that many of the
// marks find partners.
pub type Whim =
  | split(Place)
  | join(Place)
  | remove(Place)
  | put_back(Place)
  | cross_out(Place)
  | rewrite(Place, Slip)
  | answer(Place, Slip)
  | pay_back(Place)
  | uncross(Place)

pub table Slip | error: Int {
  exact        | 0
  one_less     | -1
  one_more     | 1
  nine_more    | 9
  ten_more     | 10
}

pub fn wander(problem: Problem, whims: [Whim]) -> Work {
  var work = Work(problem)
  for whim in whims { work = work.after(acts_of(work, whim)) }
  work
}

fn acts_of(work: Work, whim: Whim) -> List<Act> {
  match whim {
    :split(place) => [:hand(:split(place))]
    :join(place) => [:hand(:join(place))]
    :remove(place) => [:hand(:remove(place, 1))]
    :put_back(place) => [:hand(:put_back(place, 1))]
    :cross_out(place) => [:pencil(:cross_out(place))]
    :rewrite(place, slip) => {
      level = work.paper.column(place).rewrites.size
      [
        :pencil(:cross_out(place)),
        :pencil(:rewrite(place, level, (work.mat.held(place) + slip.error).abs())),
      ]
    }
    :answer(place, slip) => [
      :pencil(:answer(place, (work.mat.remaining.at(place) + slip.error).abs())),
    ]
    :pay_back(place) => [:pencil(:pay_back(place))]
    :uncross(place) => [:pencil(:erase(:crossing(place, 0)))]
  }
}
