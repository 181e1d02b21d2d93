// Pairs each mark on the paper with what was done on the mat.
import ./mat { Move }
import ./matching { Change }
import ./paper { Mark }
import ./places { Place }
import ./route
import ./work { Work }

// Something done on the mat that a mark can stand for. All the taking away in one column is a
// single step, however many handfuls it took.
pub type Step = trade(Int) | taking(Place)

// A mark with no partners is a stray.
pub data Pair { mark: Mark, partners: List<Step> }

pub fn trades(work: Work) -> List<Move> { work.moves.filter(move => move.is_trade()) }

// One pair for each mark on the paper, from the ones up.
pub fn pairs(work: Work) -> List<Pair> {
  Place.all
    .flat_map(place => work.paper.marks(place))
    .map(mark => Pair { mark, partners: partners(work, mark) })
}

pub fn strays(work: Work) -> List<Mark> {
  pairs(work).filter(pair => pair.partners.is_empty()).map(pair => pair.mark)
}

pub fn partners(work: Work, mark: Mark) -> List<Step> {
  match mark {
    :crossing(place, level) | :rewrite(place, level) => {
      found = matches(work, place)
      if found.partners.get(level) is some(group) { return steps_of(group) }

      // A crossing is right as soon as its number is out of date, whatever is written above it.
      if mark is :crossing(_, _) and level == found.partners.size { return unwritten(work, place) }
      []
    }
    :payback(_) => []
    :answer(place) => if is_answered(work, place) { [:taking(place)] } else { [] }
  }
}

// The trades that have changed a column, and that no number above it shows yet.
pub fn unwritten(work: Work, place: Place) -> List<Step> {
  var free = matches(work, place).free
  gain = matching.total(free)
  steps_of(matching.take_partners(edit free, gain, :one_trade))
}

// An answer digit counts the blocks that are left once its column is dealt with. One that's true
// only until the next trade doesn't count.
pub fn is_answered(work: Work, place: Place) -> Bool {
  claim if result {
    work.paper.column(place).answer == (work.problem.start - work.problem.away) / place.worth % 10
  }

  claim if route.is_finished(work.problem, work.mat) {
    result == (work.paper.column(place).answer == work.mat.remaining.at(place))
  }

  is_settled(work, place) and work.paper.column(place).answer == work.mat.remaining.at(place)
}

// Whether a column of the mat is as it will be at the end.
pub fn is_settled(work: Work, place: Place) -> Bool {
  route.owed(work.problem, work.mat, place) == 0
    and work.mat.remaining.at(place) == work.problem.answer_digit(place)
}

// The number that a crossing at this level goes through.
pub fn number_at(work: Work, place: Place, level: Int) -> Int {
  matching.number_at(work.problem.top_digit(place), rewrites(work, place), level)
}

fn matches(work: Work, place: Place) -> matching.Matches {
  var changes = List<Change>()
  for trade, move in trades(work) {
    if move.gain(place) != 0 { changes.push(Change { trade, gain: move.gain(place) }) }
  }

  matching.match_numbers(work.problem.top_digit(place), rewrites(work, place), changes)
}

fn rewrites(work: Work, place: Place) -> List<Int> {
  work.paper.column(place).rewrites.map(number => Int(number))
}

fn steps_of(changes: [Change]) -> List<Step> { changes.map(change => Step.trade(change.trade)) }
