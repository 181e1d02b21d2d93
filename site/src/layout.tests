test "each block has a spot of its own inside the column" {
  place = each(Place.ones, :tens, :hundreds, :thousands)
  count = each(1..21)
  spots = List.filled_by(count, index => spot(place, index, count))
  expect Set.of(spots).size == spots.size
  for at in spots {
    expect 0 <= at.x <= column_width - shape(place).width
    expect 0 <= at.y <= column_height - shape(place).height
  }
}

test "the rods from a broken flat start out side by side where it lay" {
  mat = Mat(143).after(:split(:hundreds))
  flat = spot(:hundreds, 0, 1)
  for nth in 0..10 {
    (home, from) = (spot(:tens, 4 + nth, 14), arrival(mat, Move.split(:hundreds), :tens, 4 + nth))
    expect (column_width + home.x + from.x, home.y + from.y) == (flat.x + nth * unit, flat.y)
  }
}
