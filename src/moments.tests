import random

test "an empty grid and a full one, which fills every lane to its limit" {
  var silhouette = Grid.new()
  expect measure(silhouette) == Moments { area: 0, x: 0, y: 0 }

  for y in 0..side { silhouette.fill_span(y, 0, side) }
  expect measure(silhouette) == Moments { area: 4_194_304, x: 4_292_870_144, y: 4_292_870_144 }
}

test "one pixel's moments are its coordinates" {
  x = each(0, 7, 8, 1001, side - 1)
  y = each(0, 15, side - 1)
  var silhouette = Grid.new()
  silhouette.fill_span(y, x, x + 1)
  expect measure(silhouette) == Moments { area: 1, x, y }
}

test "every byte is summed rightly in every row of a cell" {
  for row in 0..8 {
    for pixels in 0..256 {
      var band = [u8(0); band_bytes]
      band[row * row_bytes + 5] = u8(pixels)
      set = [0, 1, 2, 3, 4, 5, 6, 7].filter(bit => ((pixels >> bit) & 1) == 1)
      expect measure_cell(band, 5) == (u8(set.size), u8(set.sum()), u8(row * set.size))
    }
  }
}

test "ragged rows sum as they do pixel by pixel" {
  var rng = random.new(each(0..4)), silhouette = Grid.new()
  for _ in 0..each(10, 20_000) {
    from = rng.below(side)
    silhouette.flip_span(rng.below(side), from, rng.between(from, side))
  }

  expect measure(silhouette) == measure_plainly(silhouette)
}
