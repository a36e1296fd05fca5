import random

test "an empty grid and a full one, which fills every lane to its limit" {
  var silhouette = Grid.new()
  expect measure(silhouette) == Moments { area: 0, x: 0, y: 0 }

  for y in 0..side { silhouette.fill_span(y, 0, side) }
  expect measure(silhouette) == Moments { area: 4_194_304, x: 4_292_870_144, y: 4_292_870_144 }
}

test "one pixel's moments are its coordinates" {
  x = each(0, 7, 8, 1001, side - 1)
  y = each(0, 15, side - 1)
  var silhouette = Grid.new()
  silhouette.fill_span(y, x, x + 1)
  expect measure(silhouette) == Moments { area: 1, x, y }
}

test "runs of every length sum rightly" {
  var silhouette = Grid.new(), expected = Moments { area: 0, x: 0, y: 0 }
  for y in 0..side {
    from = y * 89 % (side - y)
    silhouette.fill_span(y, from, from + y + 1)
    for x in from..=from + y {
      expected = Moments { area: expected.area + 1, x: expected.x + x, y: expected.y + y }
    }
  }

  expect measure(silhouette) == expected
}

test "ragged rows sum as they do pixel by pixel" {
  var rng = random.new(each(0..4)), silhouette = Grid.new()
  for _ in 0..each(10, 20_000) {
    from = rng.below(side)
    silhouette.fill_span(rng.below(side), from, min(from + rng.below(400), side))
  }

  expect measure(silhouette) == measure_plainly(silhouette)
}
