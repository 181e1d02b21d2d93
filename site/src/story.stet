// Puts the moves and their marks into words.
import ./mat { Move }
import ./pairing { Pair, Step }
import ./paper { Mark }
import ./places { Place, left_to_right }
import ./route
import ./top_numbers
import ./work { Work }

// One step on the mat, the marks that are paired with it, and what it still lacks.
pub data Entry { key step: Step, action: Text, marks: List<Text>, remark: Text? }

// Trades go by letters, since a number beside a digit would look like part of the sum.
pub fn letter(trade: Int) -> Text {
  name = Char('A' + u8(trade % 26))
  if trade < 26 { "{name}" } else { "{name}{trade / 26 + 1}" }
}

pub fn entries(work: Work) -> List<Entry> {
  pairs = pairing.pairs(work)
  trades = pairing.trades(work)
  unwritten = Place.all.map(place => pairing.unwritten(work, place))
  steps(work).map(step => {
    marks = left_to_right.filter_map(place => marks_in_words(work, pairs, step, place))
    match step {
      :trade(index) => {
        behind = left_to_right.filter(place => unwritten[Int(place)].has(step))
        Entry {
          step,
          action: move_in_words(trades[index]),
          marks,
          remark: trade_remark(behind, marks),
        }
      }
      :taking(place) => {
        action = move_in_words(:remove(place, work.mat.removed.at(place)))
        Entry { step, action, marks, remark: taking_remark(work, place) }
      }
    }
  })
}

// The steps in the order in which they were begun. A column with nothing to take away gets its step
// when its answer is written, so that the digit has a partner to be listed with.
fn steps(work: Work) -> List<Step> {
  var steps = Set<Step>(), trades = 0
  for move in work.moves {
    if move.is_trade() {
      steps.add(:trade(trades))
      trades += 1
    }

    if move is :remove(place, _) and work.mat.removed.at(place) > 0 { steps.add(:taking(place)) }
  }

  for place in Place.all {
    if pairing.is_answered(work, place) { steps.add(:taking(place)) }
  }

  steps.keys()
}

fn marks_in_words(work: Work, pairs: [Pair], step: Step, place: Place) -> Text? {
  own = pairs.filter(pair => pair.mark.column() == place and pair.partners.has(step))
  if own.is_empty() { return none }
  "{place.title}: {own.map(pair => mark_in_words(work, pair.mark)).join(", ")}"
}

pub fn mark_in_words(work: Work, mark: Mark) -> Text {
  match mark {
    :crossing(place, level) => "crossed out {top_numbers.number_at(work, place, level)}"
    :rewrite(place, level) => "wrote {top_numbers.number_at(work, place, level + 1)}"
    :payback(place) => "put a little 1 by the {work.problem.bottom_digit(place)}"
    :answer(place) => {
      digit = work.paper.column(place).answer else panic("the mark is on the paper")
      "wrote {digit} in the answer"
    }
  }
}

fn move_in_words(move: Move) -> Text {
  match move {
    :split(place) => "Broke {place.amount(1)} into {received(move)}"
    :join(place) => "Joined {place.amount(10)} into {received(move)}"
    :remove(place, count) => "Took away {place.amount(count)}"
    :put_back(place, count) => "Put back {place.amount(count)}"
  }
}

// What a trade gives, such as "10 ones".
pub fn received(trade: Move) -> Text {
  place = Place.all.first_where(place => trade.gain(place) > 0) else panic("it isn't a trade")
  place.amount(trade.gain(place))
}

fn trade_remark(behind: [Place], marks: [Text]) -> Text? {
  if not behind.is_empty() {
    return "Not written yet in the {behind.map(place => place.name).join(" or the ")}."
  }

  if marks.is_empty() { "Another trade cancels this, so it needs no marks." } else { none }
}

fn taking_remark(work: Work, place: Place) -> Text? {
  owed = route.owed(work.problem, work.mat, place)
  if pairing.is_answered(work, place) { return none }
  if owed > 0 { return "Take {owed} more before you write." }
  if owed < 0 { return "Put {-owed} back before you write." }
  if not pairing.is_settled(work, place) { return "This column has a trade to come." }
  if work.problem.is_leading_zero(place) { return "A 0 at the front needn't be written." }
  "Not written yet in the answer."
}
