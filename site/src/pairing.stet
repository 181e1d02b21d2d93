// Pairs each mark on the paper with what was done on the mat.
import ./mat { Move }
import ./matching { Change }
import ./paper { Mark }
import ./places { Place }
import ./route
import ./school
import ./work { Work }

part proofs/orders
part proofs/pairing

// Something done on the mat that a mark can stand for. All the taking away in one column is a
// single step, however many handfuls it took.
pub type Step = trade(Int) | taking(Place)

// A mark with no partners is a stray.
pub data Pair { mark: Mark, partners: List<Step> }

pub fn trades(work: Work) -> List<Move> {
  claim result == trades_made(work)

  work.moves.filter(move => move.is_trade())
}

// One pair for each mark on the paper, from the ones up.
pub fn pairs(work: Work) -> List<Pair> {
  claim every pair in result {
    work.paper.has(pair.mark) and pair.partners == partners(work, pair.mark)
  }

  claim every mark: Mark {
    if work.paper.has(mark) {
      any pair in result { pair.mark == mark }
    }
  }

  Place.all
    .flat_map(place => work.paper.marks(place))
    .map(mark => Pair { mark, partners: partners(work, mark) })
}

pub fn strays(work: Work) -> List<Mark> {
  claim every mark: Mark { result.has(mark) == is_stray(work, mark) }

  pairs(work).filter(pair => pair.partners.is_empty()).map(pair => pair.mark)
}

pub fn partners(work: Work, mark: Mark) -> List<Step> {
  claim result.is_empty() == not has_partner(work, mark)

  // A mark above a column is only paired with trades that changed that column.
  claim if mark is :crossing(place, _) | :rewrite(place, _) {
    every step in result { gain_by(work, step, place) != 0 }
  }

  // A number's partners changed the column by just as much as the number did.
  claim if mark is :rewrite(place, level) and not result.is_empty() {
    result.sum(step => gain_by(work, step, place))
      == shown(work, place, level + 1) - shown(work, place, level)
  }

  // An answer digit's only partner is the taking away in its own column.
  claim if mark is :answer(place) {
    if is_answered(work, place) { result == [Step.taking(place)] } else { result.is_empty() }
  }

  match mark {
    :crossing(place, level) | :rewrite(place, level) => {
      found = matches(work, place)
      if found.partners.get(level) is some(group) {
        proof steps_add_up(work, place, group)
        return steps_of(group)
      }

      // A crossing is right as soon as its number is out of date, whatever is written above it.
      if mark is :crossing(_, _) and level == found.partners.size { return unwritten(work, place) }
      []
    }
    :payback(_) => []
    :answer(place) => if is_answered(work, place) { [:taking(place)] } else { [] }
  }
}

// The trades that have changed a column, and that no number above it shows yet.
pub fn unwritten(work: Work, place: Place) -> List<Step> {
  claim every step in result { gain_by(work, step, place) != 0 }
  claim result.sum(step => gain_by(work, step, place))
    == work.mat.held(place) - shown(work, place, paired(work, place))
  claim result.is_empty() == (shown(work, place, paired(work, place)) == work.mat.held(place))

  var free = matches(work, place).free
  gain = matching.total(free)
  group = matching.take_partners(edit free, gain, :one_trade)
  proof steps_add_up(work, place, group)
  steps_of(group)
}

// An answer digit counts the blocks that are left once its column is dealt with. One that's true
// only until the next trade doesn't count.
pub fn is_answered(work: Work, place: Place) -> Bool {
  claim if result {
    work.paper.column(place).answer == (work.problem.start - work.problem.away) / place.worth % 10
  }

  // A right digit needn't wait for the other columns.
  spec digit = (work.problem.start - work.problem.away) / place.worth % 10
  claim result
    == (work.paper.column(place).answer == digit
      and work.mat.remaining.at(place) == digit
      and work.mat.removed.at(place) == work.problem.away / place.worth % 10)

  claim if route.is_finished(work.problem, work.mat) {
    result == (work.paper.column(place).answer == work.mat.remaining.at(place))
  }

  is_settled(work, place) and work.paper.column(place).answer == work.mat.remaining.at(place)
}

// Whether a column of the mat is as it will be at the end.
pub fn is_settled(work: Work, place: Place) -> Bool {
  route.owed(work.problem, work.mat, place) == 0
    and work.mat.remaining.at(place) == work.problem.answer_digit(place)
}

// The number that a crossing at this level goes through.
pub fn number_at(work: Work, place: Place, level: Int) -> Int {
  claim result == shown(work, place, level)

  matching.number_at(work.problem.top_digit(place), rewrites(work, place), level)
}

fn matches(work: Work, place: Place) -> matching.Matches {
  claim result.partners.size <= work.paper.column(place).rewrites.size
  claim every level, group in result.partners {
    not group.is_empty()
      and are_real(work, place, group)
      and matching.total(group) == shown(work, place, level + 1) - shown(work, place, level)
  }

  claim are_real(work, place, result.free)
  claim matching.are_disjoint(result.partners)
  claim shown(work, place, result.partners.size) + matching.total(result.free)
    == work.mat.held(place)

  matching.match_numbers(
    work.problem.top_digit(place),
    rewrites(work, place),
    changes_to(work, place),
  )
}

fn changes_to(work: Work, place: Place) -> List<Change> {
  claim are_real(work, place, result)
  claim matching.are_in_turn(result)
  claim has_every_gain(result, work.moves, place)
  claim work.problem.top_digit(place) + matching.total(result) == work.mat.held(place)

  var changes = List<Change>()
  for trade, move in trades(work) {
    invariant matching.total(changes) == trades_made(work)[..trade].sum(made => made.gain(place))
    invariant every change in changes { change.trade < trade }
    invariant has_every_gain(changes, trades_made(work)[..trade], place)

    if move.gain(place) != 0 { changes.push(Change { trade, gain: move.gain(place) }) }
  }

  proof only_trades_change_a_column(work.moves, place)
  changes
}

fn rewrites(work: Work, place: Place) -> List<Int> {
  work.paper.column(place).rewrites.map(number => Int(number))
}

fn steps_of(changes: [Change]) -> List<Step> { changes.map(change => Step.trade(change.trade)) }

spec fn trades_made(work: Work) -> [Move] {
  work.moves.filter(move => move is :split(_) | :join(_))
}

// What a step did to a column. That's 0 unless it's a trade that was really made.
spec fn gain_by(work: Work, step: Step, place: Place) -> Int {
  if step is :trade(at) and trades_made(work).get(at) is some(move) { move.gain(place) } else { 0 }
}

// The number that someone would read at this level of a column.
pub spec fn shown(work: Work, place: Place, level: Int) -> Int {
  work.paper.column(place).rewrites.get(level - 1) else work.problem.top_digit(place)
}

// How many of a column's new numbers have partners. They're always the lowest ones.
pub spec fn paired(work: Work, place: Place) -> Int {
  opaque

  claim 0 <= result <= work.paper.column(place).rewrites.size

  matches(work, place).partners.size
}

// The highest true number may be crossed out just if the column no longer holds that many.
pub spec fn has_partner(work: Work, mark: Mark) -> Bool {
  match mark {
    :rewrite(place, level) => level < paired(work, place)
    :crossing(place, level) => level < paired(work, place)
      or (level == paired(work, place) and shown(work, place, level) != work.mat.held(place))
    :payback(_) => false
    :answer(place) => is_answered(work, place)
  }
}

pub spec fn is_stray(work: Work, mark: Mark) -> Bool {
  work.paper.has(mark) and not has_partner(work, mark)
}

// Trading never adds to what the mat is worth, so no number that says it did has a partner.
pub proof fn no_number_is_worth_more_than_the_start(work: Work, place: Place, level: Size) {
  require has_partner(work, :rewrite(place, level))
  claim shown(work, place, level + 1) * place.worth <= work.problem.start
}

// One trade can't be written down twice in a column.
pub proof fn no_trade_is_written_twice(
  work: Work,
  place: Place,
  lower: Size,
  upper: Size,
  step: Step,
) {
  require lower < upper
  claim not (partners(work, :rewrite(place, lower)).has(step)
    and partners(work, :rewrite(place, upper)).has(step))
}

// A crossing has the same partners as the number that replaced it.
pub proof fn a_crossing_goes_with_its_number(work: Work, place: Place, level: Size) {
  require has_partner(work, :rewrite(place, level))
  claim partners(work, :crossing(place, level)) == partners(work, :rewrite(place, level))
}
