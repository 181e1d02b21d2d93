// The blocks on the mat and in its tray, and the moves that a hand can make with them.
import json { Json }
import ./places { Counts, Number, Place, digits }

// Splitting and joining are the two trades. Each names the place that its blocks leave.
pub type Move =
  | split(Place)
  | join(Place)
  | remove(place: Place, count: Int)
  | put_back(place: Place, count: Int)

pub Move is Json

pub fn Move.is_trade(self) -> Bool { self is :split(_) | :join(_) }

// How many blocks a column gains by this move, counting those in its tray.
pub fn Move.gain(self, column: Place) -> Int {
  match self {
    :split(place) if place == column => -1
    :split(place) if place.smaller() == column => 10
    :join(place) if place == column => -10
    :join(place) if place.larger() == column => 1
    else => 0
  }
}

pub type Mat {
  pub readonly start: Number,
  pub readonly remaining: Counts,
  pub readonly removed: Counts,
}
  claim @remaining.value() + @removed.value() == @start
  claim every place: Place { @remaining.at(place) >= 0 and @removed.at(place) >= 0 }

pub fn Mat.new(start: Number) -> Mat { Mat { start, remaining: digits(start), removed: Counts {} } }

// The number that belongs at the top of a written column. Taking blocks away doesn't change it.
pub fn Mat.held(self, place: Place) -> Int { @remaining.at(place) + @removed.at(place) }

// A move needs only the blocks to be there. It needn't be useful, or come in any order.
pub fn Mat.allows(self, move: Move) -> Bool {
  match move {
    :split(place) => place != :ones and @remaining.at(place) >= 1
    :join(place) => place != :thousands and @remaining.at(place) >= 10
    :remove(place, count) => 1 <= count <= @remaining.at(place)
    :put_back(place, count) => 1 <= count <= @removed.at(place)
  }
}

// A move that isn't allowed leaves the mat as it was.
pub fn Mat.after(self, move: Move) -> Mat {
  claim result.start == @start
  claim if not @allows(move) { result == self }
  claim if move.is_trade() {
    result.remaining.value() == @remaining.value() and result.removed == @removed
  }

  claim if move is :remove(place, count) and 1 <= count <= @remaining.at(place) {
    result.removed.value() == @removed.value() + count * place.worth
  }

  claim if @allows(move) {
    every place: Place { result.held(place) == @held(place) + move.gain(place) }
  }

  if not @allows(move) { return self }
  var remaining = @remaining, removed = @removed
  match move {
    :split(place) => {
      remaining.add(place, -1)
      remaining.add(place.smaller() else panic("a one can't be split"), 10)
    }
    :join(place) => {
      remaining.add(place, -10)
      remaining.add(place.larger() else panic("thousands can't be joined"), 1)
    }
    :remove(place, count) => {
      remaining.add(place, -count)
      removed.add(place, count)
    }
    :put_back(place, count) => {
      remaining.add(place, count)
      removed.add(place, -count)
    }
  }

  Mat { start: @start, remaining, removed }
}

pub spec fn Mat.after_all(self, moves: [Move]) -> Mat {
  last = moves.last() else return self
  @after_all(moves[..moves.size - 1]).after(last)
}

// Whatever was done before, a trade goes through if its blocks are on the mat.
pub proof fn every_possible_trade_is_accepted(mat: Mat, large: Place, small: Place) {
  require large.worth == 10 * small.worth
  claim if mat.remaining.at(large) >= 1 {
    mat.after(:split(large)).remaining.at(small) == mat.remaining.at(small) + 10
  }

  claim if mat.remaining.at(small) >= 10 {
    mat.after(:join(small)).remaining.at(large) == mat.remaining.at(large) + 1
  }
}

pub proof fn just_the_chosen_blocks_move(mat: Mat, place: Place, count: Int, column: Place) {
  spec moved = if column == place { count } else { 0 }
  claim if 1 <= count <= mat.remaining.at(place) {
    mat.after(:remove(place, count)).removed.at(column) == mat.removed.at(column) + moved
  }

  claim if 1 <= count <= mat.removed.at(place) {
    mat.after(:put_back(place, count)).removed.at(column) == mat.removed.at(column) - moved
  }
}
