import ./mat { Mat }
import ./places { Number }
import ./samples { moved, rewriting }

test "each mark of a trade across a zero is paired with its own trade" {
  work = moved(403, 168, [:split(:hundreds), :split(:tens)])
    .after(rewriting(:hundreds, [3]) + rewriting(:tens, [10, 9]) + rewriting(:ones, [13]))
  expect pairs(work) == [
    Pair { mark: :crossing(:ones, 0), partners: [:trade(1)] },
    Pair { mark: :rewrite(:ones, 0), partners: [:trade(1)] },
    Pair { mark: :crossing(:tens, 0), partners: [:trade(0)] },
    Pair { mark: :rewrite(:tens, 0), partners: [:trade(0)] },
    Pair { mark: :crossing(:tens, 1), partners: [:trade(1)] },
    Pair { mark: :rewrite(:tens, 1), partners: [:trade(1)] },
    Pair { mark: :crossing(:hundreds, 0), partners: [:trade(0)] },
    Pair { mark: :rewrite(:hundreds, 0), partners: [:trade(0)] },
  ]
}

test "a 9 written straight over a 0 stands for both trades" {
  work = moved(403, 168, [:split(:hundreds), :split(:tens)]).after(rewriting(:tens, [9]))
  expect partners(work, :rewrite(:tens, 0)) == [Step.trade(0), :trade(1)]
  expect unwritten(work, :tens).is_empty()
  expect unwritten(work, :ones) == [Step.trade(1)]
}

test "the paper can take two trades in either order" {
  work = moved(532, 278, [:split(:hundreds), :split(:tens)])
  expect partners(work.after(rewriting(:tens, [13, 12])), :rewrite(:tens, 1)) == [Step.trade(1)]
  expect partners(work.after(rewriting(:tens, [2, 12])), :rewrite(:tens, 1)) == [Step.trade(0)]
}

test "a mark can come before its move" {
  work = moved(52, 27, []).after(rewriting(:tens, [4]))
  expect strays(work) == [Mark.crossing(:tens, 0), :rewrite(:tens, 0)]
  expect strays(work.after([:hand(:split(:tens))])).is_empty()
}

test "one trade can't be written down twice" {
  expect strays(moved(52, 27, [:split(:tens)]).after(rewriting(:tens, [4, 3])))
    == [Mark.crossing(:tens, 1), :rewrite(:tens, 1)]
}

test "a right crossing keeps its partner under a wrong number" {
  expect strays(moved(52, 27, [:split(:tens)]).after(rewriting(:ones, [10])))
    == [Mark.rewrite(:ones, 0)]
}

test "a trade that's joined back may be written down or left out" {
  work = moved(58, 23, [:split(:tens), :join(:ones)])
  expect unwritten(work, :tens).is_empty()
  expect strays(work.after(rewriting(:tens, [4, 5]))).is_empty()
  expect unwritten(work.after(rewriting(:tens, [4])), :tens) == [Step.trade(1)]
}

test "a join doesn't explain a number until the break that it undid is written" {
  work = moved(52, 27, [:split(:tens), :join(:ones), :split(:tens)])
  expect strays(work.after(rewriting(:tens, [6]))) == [Mark.rewrite(:tens, 0)]
}

test "one ten that's broken, joined and broken again isn't two tens" {
  work = moved(12, 5, [:split(:tens), :join(:ones), :split(:tens)])
  expect strays(work.after(rewriting(:ones, [12, 22]))).has(:rewrite(:ones, 1))
}

test "two broken tens may be written as one number, whenever the hundred was broken" {
  var moves = List.filled(2, Move.split(:tens))
  moves.insert(each(0..3), :split(:hundreds))
  expect strays(moved(532, 278, moves).after(rewriting(:tens, [1, 11]))).is_empty()
}

test "a mark's partners leave out a detour, and don't change when one is taken later" {
  (split, join) = (Move.split(:tens), Move.join(:ones))
  for acts in [rewriting(:tens, [4])[..1], rewriting(:tens, [4])[..]] {
    expect partners(moved(52, 27, [split, join, split]).after(acts), :crossing(:tens, 0))
      == [Step.trade(0)]
  }

  twice = moved(52, 27, [split, join, split, split]).after(rewriting(:tens, [4, 3]))
  expect partners(twice, :rewrite(:tens, 1)) == [Step.trade(3)]
}

test "a number that two stories explain is read by the one that the next number needs" {
  hundred = Move.split(:hundreds)
  work = moved(403, 168, [hundred, :join(:tens), hundred] + List.filled(10, Move.split(:tens)))
  expect partners(work.after(rewriting(:tens, [10, 0])), :rewrite(:tens, 1)) == [Step.trade(1)]
  expect strays(work.after(rewriting(:tens, [10, 0, 10, 0]))).is_empty()
}

test "a true number keeps its partners when a later trade would also explain the one under it" {
  hundred = Move.split(:hundreds)
  work = moved(403, 168, [hundred] + List.filled(9, Move.split(:tens)) + [hundred, hundred])
    .after(rewriting(:tens, [1, 21]) + [:hand(:join(:ones))])
  expect partners(work, :rewrite(:tens, 1)) == [Step.trade(10), :trade(11)]
  expect unwritten(work, :tens) == [Step.trade(12)]
  expect strays(work.after(rewriting(:tens, [1, 21, 23]))) == [Mark.rewrite(:tens, 2)]
}

// One trade, made again and again. Nine or ten small trades can be taken for a large one.
table Run    | times: Int {
  once       | 1
  twice      | 2
  nine_times | 9
  ten_times  | 10
}

data Spree { place: Place, is_split: Bool, run: Run, is_written: Bool }

test "a number that was copied from the mat never loses its partner" (sprees: [Spree; 30]) {
  var work = moved(3002, 1457, [:split(:thousands), :split(:hundreds)])
  for spree in sprees {
    trade: Move = if spree.is_split { :split(spree.place) } else { :join(spree.place) }
    for _ in 0..spree.run.times { work.apply(:hand(trade)) }
    for place in Place.all {
      level = work.paper.column(place).rewrites.size
      held = work.mat.held(place)
      if spree.is_written and number_at(work, place, level) != held {
        work = work.after([:pencil(:cross_out(place)), :pencil(:rewrite(place, level, held))])
      }
    }

    expect strays(work).is_empty()
  }
}

// What a column must hold, if those to its left are as on one mat, and those to its right as on
// another. It's whatever is left of the starting number.
fn held_between(left: Mat, right: Mat, place: Place) -> Int {
  elsewhere = Place.all.sum(other => {
    mat = if other.worth > place.worth { left } else { right }
    if other == place { 0 } else { mat.held(other) * other.worth }
  })

  (left.start - elsewhere) / place.worth
}

// A slow model of how many numbers have partners. It tries every two of the mats for each number,
// and never goes back to an earlier one on either side.
fn count_possible(mats: [Mat], place: Place, numbers: [Number]) -> Int {
  var reached: List<(Int, Int)> = [(0, 0)]
  for level, number in numbers {
    var next = List<(Int, Int)>()
    for left in 0..mats.size {
      for right in 0..mats.size {
        if held_between(mats[left], mats[right], place) != number { continue }
        if reached.any(earlier => earlier.0 <= left and earlier.1 <= right) {
          next.push((left, right))
        }
      }
    }

    under: Int = numbers.get(level - 1) else mats[0].held(place)
    if next.is_empty() or number == under { return level }
    reached = next
  }

  numbers.size
}

// How many mats further on each side of a column is, when its next number is written.
type Stride = Int where -1 <= it <= 4

test "a number has a partner just if the blocks on its two sides could have left it" (
  trades: [(Place, Bool); 24],
  strides: [(Stride, Stride); 5],
) {
  var work = moved(3120, 1457, [])
  var mats: List<Mat> = [work.mat]
  for (place, is_split) in trades {
    work.apply(:hand(if is_split { :split(place) } else { :join(place) }))
    if mats.last() != work.mat { mats.push(work.mat) }
  }

  for place in Place.all {
    var numbers = List<Number>(), left = 0, right = 0
    for stride in strides {
      left = (left + stride.0).clamp(0, mats.size - 1)
      right = (right + stride.1).clamp(0, mats.size - 1)
      held = held_between(mats[left], mats[right], place)
      for error in [-10, -1, 0, 1, 10] {
        tried: List<Number> = numbers + [(held + error).abs()]
        unpaired = strays(work.after(rewriting(place, tried))).count(mark => mark is :rewrite(_, _))
        expect tried.size - unpaired == count_possible(mats, place, tried)
      }

      if held >= 0 and held != (numbers.last() else mats[0].held(place)) { numbers.push(held) }
    }
  }
}

test "an answer digit waits for its column to be dealt with" {
  early = moved(52, 27, [:remove(:tens, 2)]).after([:pencil(:answer(:tens, 2))])
  expect strays(early) == [Mark.answer(:tens)]
  expect strays(early.after([:pencil(:answer(:tens, 3))])) == [Mark.answer(:tens)]
  expect partners(early.after([:hand(:split(:tens))]), :answer(:tens)) == [Step.taking(:tens)]
}

test "paying back has no partner" {
  expect strays(moved(52, 27, [:split(:tens)]).after([:pencil(:pay_back(:tens))]))
    == [Mark.payback(:tens)]
}
