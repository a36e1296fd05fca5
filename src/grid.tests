import random
import ./plain { Bitmap }

test "a span sets its own pixels and no others" (y: Coordinate, from: Edge, to: Edge) {
  var grid = Grid.new()
  grid.fill_span(y, from, to)
  for x in -1..=side {
    expect grid.has(x, y) == (from <= x < to)
    expect not grid.has(x, y - 1) and not grid.has(x, y + 1)
  }
}

// Returns a row's runs, in the order of their layers, with the empty ones.
fn runs_in(pixels: Grid, y: Coordinate) -> List<(Int, Int)> {
  pixels.layers.map(layer => (Int(layer.lefts[y]), Int(layer.rights[y])))
}

test "spans join into runs that have a bitmap's pixels, and never touch" (seed: u64, count: u8) {
  var rng = random.new(seed), pixels = Grid.new(), bitmap = Bitmap.new()
  for _ in 0..Int(count) {
    (y, from) = (rng.between(30, 33), rng.between(side - 90, side))
    to = min(from + rng.between(-2, 9), side)
    pixels.fill_span(y, from, to)
    bitmap.fill_span(y, from, to)
  }

  expect Bitmap.of(pixels) == bitmap
  pixels.sort_runs()
  expect Bitmap.of(pixels) == bitmap
  for y in 30..=33 {
    runs = runs_in(pixels, y)
    for at in 1..runs.size {
      expect runs[at] == (side, side) or runs[at - 1].1 < runs[at].0
    }
  }

  pixels.clear()
  expect Bitmap.of(pixels) == Bitmap.new()
}

test "spans are found and erased as in a bitmap" (seed: u64, count: u8) {
  var rng = random.new(seed), pixels = Grid.new(), bitmap = Bitmap.new()
  for _ in 0..Int(count) {
    (y, from) = (rng.between(31, 32), rng.between(side - 60, side - 1))
    to = min(from + rng.between(1, 9), side)
    is_solid = every x in from..to { bitmap.has(x, y) }
    expect pixels.has_span(y, from, to) == is_solid
    if is_solid {
      pixels.erase_span(y, from, to)
      bitmap.flip_span(y, from, to)
    } else {
      pixels.fill_span(y, from, to)
      bitmap.fill_span(y, from, to)
    }
  }

  expect Bitmap.of(pixels) == bitmap
}

test "a span that leaves the grid isn't all cardboard" {
  var pixels = Grid.new()
  for y in [0, side - 1] { pixels.fill_span(y, 0, side) }
  expect pixels.has_span(0, 0, side) and pixels.has_span(side - 1, 0, side)
  for (y, from, to) in [(0, -1, 5), (0, 5, side + 1), (-1, 0, 5), (side, 0, 5)] {
    expect not pixels.has_span(y, from, to)
  }
}

test "a row can have a run at every other pixel" {
  var pixels = Grid.new()
  for x in 0..side by 2 { pixels.fill_span(0, x, x + 1) }
  for x in 0..side { expect pixels.has(x, 0) == (x % 2 == 0) }
}

test "joining runs fills the gaps between them, and leaves the others in their layers" {
  var pixels = Grid.new()
  for x in 0..50 by 10 { pixels.fill_span(7, x, x + 3) }
  pixels.sort_runs()
  pixels.join_runs(7, 1, 3)
  expect runs_in(pixels, 7) == [(0, 3), (10, 33), (side, side), (side, side), (40, 43)]
}
