// What to do next, with the blocks or the pencil, and when there's nothing left to do.
import ./matching { Stage }
import ./mistakes { mistakes }
import ./pairing { is_stray }
import ./paper { Mark, Paper, Stroke }
import ./places { Number, Place, left_to_right }
import ./route
import ./school
import ./top_numbers { shown }
import ./work { Act, Work }

part proofs/hint

// The mat is finished, the answer is written, and the paper and the blocks tell the same story.
pub fn is_done(work: Work) -> Bool {
  claim if result {
    written_answer(work) == work.problem.start - work.problem.away
  }

  // The top numbers of a finished paper are what the columns hold.
  claim if result {
    every place: Place {
      shown(work, place, work.paper.column(place).rewrites.size) == work.mat.held(place)
    }
  }

  // Nothing more is asked than finished blocks, a correct sum and a trade for each new number.
  claim result
    == (route.is_finished(work.problem, work.mat)
      and school.is_correct_sum(work.problem, work.paper)
      and every place: Place {
        pairing.paired(work, place) == work.paper.column(place).rewrites.size
      })

  proof strays_by_column(work, pairing.strays(work))
  route.is_finished(work.problem, work.mat)
    and Place.all.all(place => is_complete(work, place))
    and Place.all.all(place => pairing.unwritten(work, place).is_empty())
    and pairing.strays(work).is_empty()
}

// The blocks may have gone in any order, with any detours, and each column of the paper in an order
// of its own. `stages` and `moments` are only for the columns that aren't written the school's way.
pub proof fn correct_work_is_done(work: Work, stages: [List<Stage>; 4], moments: [List<Size>; 4]) {
  require route.is_finished(work.problem, work.mat)
  require school.is_correct_sum(work.problem, work.paper)
  require every place: Place {
    count = work.paper.column(place).rewrites.size
    school.are_school_numbers(work.problem, work.paper, place, count)
      or (stages[Int(place)].size == count
        and pairing.follows_the_mat(work, place, stages[Int(place)]))
      or (moments[Int(place)].size == count
        and pairing.was_copied(work, place, moments[Int(place)]))
  }

  claim is_done(work)

  prove every place: Place {
    pairing.paired(work, place) == work.paper.column(place).rewrites.size
  } by {
    count = work.paper.column(place).rewrites.size
    if school.are_school_numbers(work.problem, work.paper, place, count) {
      pairing.school_numbers_fit_every_finished_mat(work, place, count)
    } else if pairing.was_copied(work, place, moments[Int(place)]) {
      pairing.numbers_copied_from_the_mat_stay_paired(work, place, moments[Int(place)])
    }
  }
}

// The number that someone would read under the line.
spec fn written_answer(work: Work) -> Int {
  Place.all.sum(place => (work.paper.column(place).answer else 0) * place.worth)
}

fn is_complete(work: Work, place: Place) -> Bool {
  if work.paper.column(place).answer is not none { return pairing.is_answered(work, place) }
  work.problem.is_leading_zero(place)
}

// Mends mistakes first, then lets the paper catch up with the blocks, and only then moves on.
pub fn next_act(work: Work) -> Act? {
  claim if result is some(:hand(move)) { route.next_move(work.problem, work.mat) == move }
  claim (result is none) == is_done(work)

  // A pencil hint changes the paper, and agrees with the mat.
  claim if result is some(:pencil(stroke)) { work.paper.after(stroke) != work.paper }
  claim if result is some(:pencil(stroke)) { is_true_to_the_mat(work, stroke) }

  // No hint costs the parent a mark that's right, or that has a partner.
  claim if result is some(:pencil(stroke)) { keeps_good_marks(work, work.paper.after(stroke)) }

  to_mend = mistakes(work)
  prove if route.is_finished(work.problem, work.mat) {
    to_mend.is_empty() == every place: Place { has_no_stray(work, place) }
  } by {
    strays_by_column(work, to_mend)
  }

  if to_mend.first() is some(mark) { return :pencil(correction(work, mark)) }
  move = route.next_move(work.problem, work.mat)
  is_undoing = move is some(:join(_) | :put_back(_, _))
  if not is_undoing and catching_up(work) is some(stroke) { return :pencil(stroke) }
  :hand(try move)
}

spec fn is_true_to_the_mat(work: Work, stroke: Stroke) -> Bool {
  match stroke {
    :cross_out(place) =>
      shown(work, place, work.paper.column(place).rewrites.size) != work.mat.held(place)
    :rewrite(place, _, number) => number == work.mat.held(place)
    :answer(place, digit) =>
      digit == work.mat.remaining.at(place) and digit == work.problem.answer_digit(place)
    :erase(mark) => is_stray(work, mark)
    :pay_back(_) => false
  }
}

spec fn keeps_good_marks(work: Work, changed: Paper) -> Bool {
  every mark: Mark {
    is_good = school.is_right(work.problem, work.paper, mark) or pairing.has_partner(work, mark)
    if work.paper.has(mark) and is_good {
      changed.has(mark) and changed.number(mark) == work.paper.number(mark)
    }
  }
}

fn correction(work: Work, mistake: Mark) -> Stroke {
  proved require is_stray(work, mistake) and not school.is_right(work.problem, work.paper, mistake)
  claim work.paper.after(result) != work.paper
  claim is_true_to_the_mat(work, result)
  claim keeps_good_marks(work, work.paper.after(result))

  prove if mistake is :rewrite(place, level)
      and pairing.has_partner(work, :crossing(place, level)) {
    work.paper.number(mistake) != work.mat.held(place)
  } by {
    if mistake is :rewrite(place, level) and work.paper.number(mistake) == work.mat.held(place) {
      pairing.a_true_number_is_paired(work, place, level)
    }
  }

  match mistake {
    :rewrite(place, level) if not pairing.partners(work, :crossing(place, level)).is_empty() =>
      :rewrite(place, level, work.mat.held(place))
    :answer(place) if pairing.is_settled(work, place) =>
      :answer(place, work.mat.remaining.at(place))
    else => :erase(mistake)
  }
}

fn catching_up(work: Work) -> Stroke? {
  claim if result is some(stroke) { work.paper.after(stroke) != work.paper }
  claim if result is some(stroke) { is_true_to_the_mat(work, stroke) }
  claim if result is some(stroke) { keeps_good_marks(work, work.paper.after(stroke)) }
  claim if route.is_finished(work.problem, work.mat)
      and (every place: Place { has_no_stray(work, place) }) {
    (result is none) == school.is_correct_sum(work.problem, work.paper)
  }

  strays = pairing.strays(work)
  for at, place in left_to_right {
    invariant every passed in left_to_right[..at] {
      if has_no_stray(work, passed) {
        shown(work, passed, pairing.paired(work, passed)) == work.mat.held(passed)
      }
    }

    has_stray_number = strays.any(mark => mark is :rewrite(_, _) and mark.column() == place)
    if has_stray_number or pairing.unwritten(work, place).is_empty() { continue }
    column = work.paper.column(place)
    prove not strays.has(:rewrite(place, pairing.paired(work, place)))
    prove pairing.paired(work, place) == column.rewrites.size
    prove if route.is_finished(work.problem, work.mat) {
      not school.is_correct_column(work.problem, work.paper, place)
    }

    if not column.is_top_crossed { return :cross_out(place) }
    return :rewrite(place, column.rewrites.size, work.mat.held(place))
  }

  prove every place: Place {
    if route.is_finished(work.problem, work.mat) and has_no_stray(work, place) {
      is_complete(work, place) == school.is_correct_column(work.problem, work.paper, place)
    }
  } by {
    prove shown(work, place, pairing.paired(work, place)) == work.mat.held(place)
    only_the_digit_is_left(work, place)
  }

  place = try Place.all.first_where(place => not is_complete(work, place))
  proof an_incomplete_digit_may_be_replaced(work, place, work.mat.remaining.at(place))
  if pairing.is_settled(work, place) { :answer(place, work.mat.remaining.at(place)) } else { none }
}
