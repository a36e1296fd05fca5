test "a span sets its own pixels and no others" (y: Coordinate, from: Edge, to: Edge) {
  var grid = Grid.new()
  grid.fill_span(y, from, to)
  for x in -1..=side {
    expect grid.has(x, y) == (from <= x < to)
    expect not grid.has(x, y - 1) and not grid.has(x, y + 1)
  }
}

test "flipping inverts a span, wherever its ends fall in their bytes" {
  from = each(0..18)
  to = each(0..26)
  var grid = Grid.new()
  grid.fill_span(3, 5, 13)
  grid.flip_span(3, from, to)
  for x in 0..32 { expect grid.has(x, 3) == ((5 <= x < 13) != (from <= x < to)) }
}
