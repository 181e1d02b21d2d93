// Pairs each mark on the paper with what was done on the mat.
//
// Every function here runs. The claims' terms, such as `has_partner`, are in proofs/partners.stet.
import ./mat { Move }
import ./matching { History, Stage, stage_at }
import ./paper { Mark }
import ./places { Place }
import ./route
import ./school
import ./top_numbers { number_at, rewrites, shown }
import ./work { Work }

part proofs/orders
part proofs/pairing
part proofs/partners

// Something done on the mat that a mark can stand for. All the taking away in one column is a
// single step, however many handfuls it took.
pub type Step = trade(Int) | taking(Place)

// A mark with no partners is a stray.
pub data Pair { mark: Mark, partners: List<Step> }

pub fn trades(work: Work) -> List<Move> {
  claim result == trades_made(work)

  work.moves.filter(move => move.is_trade())
}

// One pair for each mark on the paper, from the ones up.
pub fn pairs(work: Work) -> List<Pair> {
  claim every pair in result {
    work.paper.has(pair.mark) and pair.partners == partners(work, pair.mark)
  }

  claim every mark: Mark {
    if work.paper.has(mark) {
      any pair in result { pair.mark == mark }
    }
  }

  Place.all.flat_map(place => pairs_in(work, place))
}

// The column is read once for all its marks, which keeps a long one quick.
fn pairs_in(work: Work, place: Place) -> List<Pair> {
  claim result.map(pair => pair.mark) == work.paper.marks(place)
  claim every pair in result { pair.partners == partners(work, pair.mark) }
  claim every pair in result { pair.partners.is_empty() == not has_partner(work, pair.mark) }

  stages = reading(work, place)
  work.paper.marks(place).map(mark => Pair { mark, partners: partners_at(work, mark, stages) })
}

pub fn strays(work: Work) -> List<Mark> {
  claim every mark: Mark { result.has(mark) == is_stray(work, mark) }

  pairs(work).filter(pair => pair.partners.is_empty()).map(pair => pair.mark)
}

pub fn partners(work: Work, mark: Mark) -> List<Step> {
  claim result.is_empty() == not has_partner(work, mark)

  // A mark above a column is only paired with trades that changed that column.
  claim if mark is :crossing(place, _) | :rewrite(place, _) {
    every step in result { gain_by(work, step, place) != 0 }
  }

  // A number's partners changed the column by just as much as the number did.
  claim if mark is :rewrite(place, level) and not result.is_empty() {
    result.sum(step => gain_by(work, step, place))
      == shown(work, place, level + 1) - shown(work, place, level)
  }

  // An answer digit's only partner is the taking away in its own column.
  claim if mark is :answer(place) {
    if is_answered(work, place) { result == [Step.taking(place)] } else { result.is_empty() }
  }

  partners_at(work, mark, reading(work, mark.column()))
}

fn partners_at(work: Work, mark: Mark, stages: [Stage]) -> List<Step> {
  proved require follows_the_mat(work, mark.column(), stages)
  proved require stages.size == paired(work, mark.column())
  claim result.is_empty() == not has_partner(work, mark)

  match mark {
    :crossing(place, level) | :rewrite(place, level) => {
      if stages.get(level) is some(stage) {
        return steps_between(work, place, stage_at(stages, level), stage)
      }

      // A crossing is right as soon as its number is out of date, whatever is written above it.
      if mark is :crossing(_, _) and level == stages.size { return unwritten(work, place) }
      []
    }
    :payback(_) => []
    :answer(place) => if is_answered(work, place) { [:taking(place)] } else { [] }
  }
}

// The trades that have changed a column, and that no number above it shows yet.
pub fn unwritten(work: Work, place: Place) -> List<Step> {
  claim every step in result { gain_by(work, step, place) != 0 }
  claim result.sum(step => gain_by(work, step, place))
    == work.mat.held(place) - shown(work, place, paired(work, place))
  claim result.is_empty() == (shown(work, place, paired(work, place)) == work.mat.held(place))

  proof the_last_stage_is_the_mat(work, place)
  stages = reading(work, place)
  if number_at(work, place, stages.size) == work.mat.held(place) { return [] }

  // These are the partners that the true number will have, so a detour at the end is left out.
  (column, made, from) = (history(work, place), trades(work).size, matching.end(stages))
  to = column.first_stage(from, column.left[made], column.right[made])
    else panic("the paper is never beyond the last trade")
  steps_between(work, place, from, to)
}

// An answer digit counts the blocks that are left once its column is dealt with. One that's true
// only until the next trade doesn't count.
pub fn is_answered(work: Work, place: Place) -> Bool {
  // The digit has to be right, but needn't wait for the other columns.
  spec digit = (work.problem.start - work.problem.away) / place.worth % 10
  claim result
    == (work.paper.column(place).answer == digit
      and work.mat.remaining.at(place) == digit
      and work.mat.removed.at(place) == work.problem.away / place.worth % 10)

  claim if route.is_finished(work.problem, work.mat) {
    result == (work.paper.column(place).answer == work.mat.remaining.at(place))
  }

  is_settled(work, place) and work.paper.column(place).answer == work.mat.remaining.at(place)
}

// Whether a column of the mat is as it will be at the end.
pub fn is_settled(work: Work, place: Place) -> Bool {
  route.owed(work.problem, work.mat, place) == 0
    and work.mat.remaining.at(place) == work.problem.answer_digit(place)
}

// A stage for each of a column's new numbers, up to the first that the blocks can't explain.
fn reading(work: Work, place: Place) -> List<Stage> {
  claim follows_the_mat(work, place, result)
  claim result.size == paired(work, place)

  history(work, place).longest_reading(rewrites(work, place))
}

// What a column has gained from each side, trade by trade.
pub fn history(work: Work, place: Place) -> History {
  History {
    printed: work.problem.top_digit(place),
    left: running_gains(trades(work), place, :left),
    right: running_gains(trades(work), place, :right),
  }
}

type Side = left | right

// A column trades ten of its blocks at a time with the column on its left, and one with the right.
fn gain_from(move: Move, place: Place, side: Side) -> Int {
  if (move.gain(place).abs() == 10) == (side == :left) { move.gain(place) } else { 0 }
}

fn running_gains(made: [Move], place: Place, side: Side) -> List<Int> {
  claim result.size == made.size + 1
  claim every count, gain in result { gain == gained(made[..count], place, side) }

  var gains: List<Int> = [0]
  for at, move in made { gains.push(gains[at] + gain_from(move, place, side)) }

  gains
}

fn steps_between(work: Work, place: Place, from: Stage, to: Stage) -> List<Step> {
  proved require from.leads_to(to) and to.leads_to(last_stage(work))
  claim result.sum(step => gain_by(work, step, place))
    == held_at(work, place, to) - held_at(work, place, from)
  claim every step in result {
    gain_by(work, step, place) != 0
      and is_shown_by(work, place, step, to)
      and not is_shown_by(work, place, step, from)
  }

  made = trades(work)
  left = lasting(made, place, :left, from.left, to.left)
  right = lasting(made, place, :right, from.right, to.right)
  (left + right).sorted().map(at => Step.trade(at))
}

// The positions of the trades on one side of a column, without any two that cancel each other.
fn lasting(made: [Move], place: Place, side: Side, from: Size, to: Size) -> List<Int> {
  proved require from <= to <= made.size
  claim every at in result { from <= at < to and gain_from(made[at], place, side) != 0 }
  claim result.sum(at => gain_at(made, at, place))
    == gained(made[..to], place, side) - gained(made[..from], place, side)

  var kept = List<Int>()
  for at in from..to {
    invariant kept.sum(earlier => gain_at(made, earlier, place))
      == gained(made[..at], place, side) - gained(made[..from], place, side)

    gain = gain_from(made[at], place, side)
    if gain == 0 { continue }
    is_undoing = kept.last() is some(last) and made[last].gain(place) == -gain
    if is_undoing { _ = kept.pop() } else { kept.push(at) }
  }

  kept
}
