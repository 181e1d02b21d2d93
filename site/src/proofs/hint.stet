// What only the proofs of hint.stet need.
part of hint

// A column has a stray just if one of these four marks is.
spec fn has_no_stray(work: Work, place: Place) -> Bool {
  column = work.paper.column(place)
  pairing.paired(work, place) == column.rewrites.size
    and not is_stray(work, :crossing(place, column.rewrites.size))
    and not is_stray(work, :payback(place))
    and not is_stray(work, :answer(place))
}

proof fn strays_by_column(work: Work, strays: [Mark]) {
  require every mark: Mark { strays.has(mark) == is_stray(work, mark) }
  claim strays.is_empty() == every place: Place { has_no_stray(work, place) }

  if strays.first() is some(mark) {
    // A stray's own column is the one that fails.
    prove not has_no_stray(work, mark.column())
  } else {
    prove every place: Place { has_no_stray(work, place) } by {
      prove not is_stray(work, :rewrite(place, pairing.paired(work, place)))
    }
  }
}

proof fn only_the_digit_is_left(work: Work, place: Place) {
  require route.is_finished(work.problem, work.mat) and has_no_stray(work, place)
  require shown(work, place, pairing.paired(work, place)) == work.mat.held(place)
  claim is_complete(work, place) == school.is_correct_column(work.problem, work.paper, place)
}

proof fn an_incomplete_digit_may_be_replaced(work: Work, place: Place, digit: Number) {
  require not is_complete(work, place)
  claim if pairing.is_settled(work, place) {
    keeps_good_marks(work, work.paper.after(:answer(place, digit)))
  }

  prove if pairing.is_settled(work, place) {
    not school.is_right(work.problem, work.paper, :answer(place))
  }
}
