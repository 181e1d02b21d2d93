import ./lessons { Lesson }
import ./mistakes { mistakes, with_mat_finished }
import ./places { Number }
import ./problem { Problem }
import ./samples { Whim, moved, rewriting, right_digit, wander }
import ./work { Act }

fn enters(start: Work, place: Place, numbers: [Number]) -> Bool {
  enters_itself(start.after(rewriting(place, numbers)), :rewrite(place, numbers.size - 1))
}

test "a right number enters itself, early or not, and a wrong one doesn't" {
  work = each(moved(53, 27, []), moved(53, 27, [:split(:tens)]))
  for number in 0..=20 {
    expect enters(work, :tens, [number]) == (number == 4)
    expect enters(work, :ones, [number]) == (number == 13)
    answered = work.after([:pencil(:answer(:ones, number))])
    expect enters_itself(answered, :answer(:ones)) == (number == 6)
  }
}

test "a right number waits just if it's the start of another" {
  both_ways = moved(325, 168, [])
  expect not enters(both_ways, :tens, [1])
  expect enters(both_ways, :tens, [11]) and enters(both_ways, :tens, [12])
  expect enters(both_ways, :tens, [1, 11])
  expect enters(moved(325, 118, []), :tens, [1])

  // A needless trade may be written down too.
  expect not enters(moved(325, 118, [:split(:hundreds)]), :tens, [1])

  // These ones go from 1 up to 101 and back. By the second 11, only the 1 is still to come.
  many = moved(101, 1, [:split(:hundreds)]).after(List.filled(10, Act.hand(:split(:tens))))
  expect not enters(many, :ones, [11, 1])
  expect enters(many, :ones, [101, 11, 1])
}

test "numbers enter themselves as they would if each longer one were tried" (
  drawn: Problem,
  lesson: Lesson?,
  whims: [Whim; 6],
  place: Place,
) {
  problem = each(lesson?.example() else drawn, Problem { start: 3221, away: 1668 })
  work = wander(problem, whims).after([:pencil(:cross_out(place))])
  level = work.paper.column(place).rewrites.size

  // Six whims can't bring a column to 80.
  written = List.filled_by(80, number => work.after([:pencil(:rewrite(place, level, number))]))
  var right = List<Text>()
  for number, typed in written {
    if not mistakes(typed).has(:rewrite(place, level)) { right.push("{number}") }
  }

  for number, typed in written {
    expect enters_itself(typed, :rewrite(place, level))
      == (right.filter(text => text.starts_with("{number}")) == ["{number}"])
  }
}

test "after a top number comes the leftmost crossing-out that has no number" {
  crossed = moved(3002, 1457, []).after([:pencil(:cross_out(:ones)), :pencil(:cross_out(:tens))])
  written = crossed.after(rewriting(:thousands, [7]) + rewriting(:hundreds, [10]))
  expect next_field(written, :rewrite(:hundreds, 0)) == Mark.rewrite(:tens, 0)
  again = written.after([Act.pencil(:cross_out(:hundreds))] + rewriting(:ones, [12]))
  expect next_field(again, :rewrite(:ones, 0)) == Mark.rewrite(:hundreds, 1)

  finished = with_mat_finished(moved(53, 27, []))
  expect next_field(finished.after(rewriting(:tens, [4])), :rewrite(:tens, 0)) is none
}

// The boxes that the cursor visits, as right digits are typed beside a finished mat.
fn boxes_visited(start: Number, away: Number, first: Place) -> Text {
  var work = with_mat_finished(moved(start, away, [])), visited = List<Text>()
  var field: Mark? = :answer(first)
  while field is some(:answer(place)) {
    visited.push(place.initial)
    work.apply(right_digit(work.problem, place))
    field = next_field(work, :answer(place))
  }

  visited.join(" ")
}

test "after an answer digit comes the nearest empty box, and the left one in a tie" {
  expect boxes_visited(3002, 1457, :thousands) == "Th H T O"
  expect boxes_visited(3002, 1457, :hundreds) == "H Th T O"
  expect boxes_visited(3002, 1457, :tens) == "T H Th O"
  expect boxes_visited(3002, 1457, :ones) == "O T H Th"
}

test "only the zeros at the front are skipped" {
  expect boxes_visited(105, 98, :ones) == "O"
  expect boxes_visited(105, 98, :hundreds) == "H O"
  expect boxes_visited(305, 101, :ones) == "O T H"
  expect boxes_visited(77, 77, :tens) == "T O"
}

test "no field comes after an answer digit while the mat isn't finished" {
  work = moved(53, 27, []).after([:pencil(:cross_out(:tens)), :pencil(:answer(:ones, 6))])
  expect next_field(work, :answer(:ones)) is none
}
