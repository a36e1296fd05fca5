import random

test "an empty grid and a full one, which fills every lane to its limit" {
  var cardboard = Grid.new()
  expect measure(cardboard) == Moments { area: 0, x: 0, y: 0 }

  for y in 0..side { cardboard.fill_span(y, 0, side) }
  expect measure(cardboard) == Moments { area: 4_194_304, x: 4_292_870_144, y: 4_292_870_144 }
}

test "one pixel's moments are its coordinates" {
  x = each(0, 7, 8, 1001, side - 1)
  y = each(0, 15, side - 1)
  var cardboard = Grid.new()
  cardboard.fill_span(y, x, x + 1)
  expect measure(cardboard) == Moments { area: 1, x, y }
}

test "runs of every length sum rightly" {
  var cardboard = Grid.new(), expected = Moments { area: 0, x: 0, y: 0 }
  for y in 0..side {
    from = y * 89 % (side - y)
    cardboard.fill_span(y, from, from + y + 1)
    for x in from..=from + y {
      expected = Moments { area: expected.area + 1, x: expected.x + x, y: expected.y + y }
    }
  }

  expect measure(cardboard) == expected
}

test "ragged rows sum as they do pixel by pixel" {
  var rng = random.new(each(0..4)), cardboard = Grid.new()
  for _ in 0..each(10, 20_000) {
    from = rng.below(side)
    cardboard.fill_span(rng.below(side), from, min(from + rng.below(400), side))
  }

  expect measure(cardboard) == measure_plainly(cardboard)
}
