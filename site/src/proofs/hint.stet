// What only the proofs of hint.stet need.
part of hint

// A column has a stray just if one of these four marks is.
spec fn has_no_stray(work: Work, place: Place) -> Bool {
  column = work.paper.column(place)
  pairing.paired(work, place) == column.rewrites.size
    and not is_stray(work, :crossing(place, column.rewrites.size))
    and not is_stray(work, :payback(place))
    and not is_stray(work, :answer(place))
}

proof fn strays_by_column(work: Work, strays: [Mark]) {
  require every mark: Mark { strays.has(mark) == is_stray(work, mark) }
  claim strays.is_empty() == every place: Place { has_no_stray(work, place) }

  if strays.first() is some(mark) {
    prove strays.has(mark)
    prove not has_no_stray(work, mark.column())
  } else {
    prove every place: Place { has_no_stray(work, place) } by {
      prove not is_stray(work, :rewrite(place, pairing.paired(work, place)))
    }
  }
}
