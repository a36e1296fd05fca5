// Why adding whole runs, in lanes, gives the same sums as adding each pixel.
part of moments

spec fn total_above(cardboard: Grid, sum: Sum, end: Int) -> Int {
  range_list(0, end).sum(y => row_total(cardboard, sum, y))
}

spec fn total_before(cardboard: Grid, sum: Sum, end: Int, y: Int) -> Int {
  range_list(0, end).sum(x => if cardboard.is_cardboard(x, y) { term(sum, x, y) } else { 0 })
}

// Twice what a run adds to a sum.
pub spec fn twice_of(run: Run, sum: Sum, y: Int) -> Int {
  width = run.right - run.left
  match sum {
    :area => 2 * width
    :x => width * (run.left + run.right - 1)
    :y => 2 * (width * y)
  }
}

// The sum over a run's pixels, left of `end`.
pub spec fn run_total(run: Run, sum: Sum, y: Int, end: Int) -> Int {
  range_list(0, end).sum(x => if run.has(x) { term(sum, x, y) } else { 0 })
}

pub proof fn run_adds_up(run: Run, sum: Sum, y: Int, end: Int) {
  require 0 <= run.left <= run.right, end >= 0
  decreases end
  claim 2 * run_total(run, sum, y, end)
    == twice_of(Run { left: min(run.left, end), right: min(run.right, end) }, sum, y)

  if end > 0 { run_adds_up(run, sum, y, end - 1) }
}

// The sum over the pixels in a row's first `count` runs.
spec fn covered_total(all: [Run], count: Int, sum: Sum, y: Int, end: Int) -> Int {
  range_list(0, end).sum(x => if is_in_first(all, count, x) { term(sum, x, y) } else { 0 })
}

spec fn is_in_first(all: [Run], count: Int, x: Int) -> Bool {
  any i in 0..all.size { i < count and all[i].has(x) }
}

// This is where it matters that runs don't overlap.
proof fn next_run_is_new(all: [Run], at: Int, sum: Sum, y: Int, end: Int) {
  require runs.are_sound(all), 0 <= at < all.size, end >= 0
  decreases end
  claim covered_total(all, at + 1, sum, y, end)
    == covered_total(all, at, sum, y, end) + run_total(all[at], sum, y, end)

  if end > 0 {
    next_run_is_new(all, at, sum, y, end - 1)
    prove is_in_first(all, at + 1, end - 1)
      == (is_in_first(all, at, end - 1) or all[at].has(end - 1))
  }
}

// What a row's first `count` layers add to a sum.
spec fn partial(cardboard: Grid, sum: Sum, y: Int, count: Int) -> Int {
  opaque

  claim 0 <= result <= side * side
  claim if count <= 0 { result == 0 }

  if 0 <= y < side { covered_total(row(cardboard.layers, y), count, sum, y, side) } else { 0 }
}

// Lane k's sum over the first `count` bands.
spec fn lane_total(cardboard: Grid, sum: Sum, k: Int, count: Int) -> Int {
  claim 0 <= result <= side * side * max(count, 0)

  if count <= 0 { return 0 }
  lane_total(cardboard, sum, k, count - 1)
    + partial(cardboard, sum, (count - 1) * band_rows + k, cardboard.layers.size)
}

spec fn lanes_total(cardboard: Grid, sum: Sum, end: Int, count: Int) -> Int {
  range_list(0, end).sum(k => lane_total(cardboard, sum, k, count))
}

spec fn Lanes.twice(self, sum: Sum, k: Int) -> Int {
  require 0 <= k < band_rows

  match sum {
    :area => 2 * @areas[k]
    :x => @twice_xs[k]
    :y => 2 * @ys[k]
  }
}

// The lanes have the bands above this one, and its first `count` layers.
spec fn Lanes.have_added(self, cardboard: Grid, band: Int, count: Int) -> Bool {
  every k in 0..band_rows {
    every sum: Sum {
      @twice(sum, k)
        == 2 * (
          lane_total(cardboard, sum, k, band) + partial(cardboard, sum, band * band_rows + k, count)
        )
    }
  }
}

spec fn Lanes.have_room(self) -> Bool {
  every k in 0..band_rows {
    0 <= @areas[k] <= 1 << 30 and 0 <= @twice_xs[k] <= 1 << 30 and 0 <= @ys[k] <= 1 << 30
  }
}

spec fn Lanes.has_grown(self, before: Lanes, layer: Layer, band: Int, k: Int) -> Bool {
  require 0 <= band < bands, 0 <= k < band_rows

  y = band * band_rows + k
  run = Run { left: layer.lefts[y], right: layer.rights[y] }
  @twice(:area, k) == before.twice(:area, k) + twice_of(run, :area, y)
    and @twice(:x, k) == before.twice(:x, k) + twice_of(run, :x, y)
    and @twice(:y, k) == before.twice(:y, k) + twice_of(run, :y, y)
}

proof fn lanes_have_room(lanes: Lanes, cardboard: Grid, band: Int, at: Int) {
  require 0 <= band < bands, lanes.have_added(cardboard, band, at)
  claim lanes.have_room()

  prove every k in 0..band_rows {
    0 <= lanes.twice(:area, k) <= 1 << 30
      and 0 <= lanes.twice(:x, k) <= 1 << 30
      and 0 <= lanes.twice(:y, k) <= 1 << 30
  }
}

proof fn row_adds_layer(cardboard: Grid, sum: Sum, y: Int, at: Int) {
  require 0 <= y < side, 0 <= at < cardboard.layers.size

  spec all = row(cardboard.layers, y)
  claim 2 * partial(cardboard, sum, y, at + 1)
    == 2 * partial(cardboard, sum, y, at) + twice_of(all[at], sum, y)

  next_run_is_new(all, at, sum, y, side)
  run_adds_up(all[at], sum, y, side)
}

proof fn lanes_add_layer(before: Lanes, lanes: Lanes, cardboard: Grid, band: Int, at: Int) {
  require 0 <= band < bands, 0 <= at < cardboard.layers.size, before.have_added(cardboard, band, at)
  require every k in 0..band_rows { lanes.has_grown(before, cardboard.layers[at], band, k) }
  claim lanes.have_added(cardboard, band, at + 1)

  prove every k in 0..band_rows {
    every sum: Sum {
      lanes.twice(sum, k)
        == 2 * (
          lane_total(cardboard, sum, k, band)
            + partial(cardboard, sum, band * band_rows + k, at + 1)
        )
    }
  } by {
    row_adds_layer(cardboard, sum, band * band_rows + k, at)
  }
}

proof fn row_is_whole(cardboard: Grid, sum: Sum, y: Int, count: Int) {
  require 0 <= y < side, count >= cardboard.depths[y / band_rows]
  claim partial(cardboard, sum, y, count) == row_total(cardboard, sum, y)
}

proof fn lanes_end_band(lanes: Lanes, cardboard: Grid, band: Int) {
  require 0 <= band < bands, lanes.have_added(cardboard, band, cardboard.depths[band])
  claim lanes.have_added(cardboard, band + 1, 0)

  prove every k in 0..band_rows {
    every sum: Sum {
      lanes.twice(sum, k) == 2 * lane_total(cardboard, sum, k, band + 1)
    }
  } by {
    row_is_whole(cardboard, sum, band * band_rows + k, cardboard.depths[band])
  }
}

proof fn lane_is_whole(lanes: Lanes, cardboard: Grid, k: Int) {
  require 0 <= k < band_rows, lanes.have_added(cardboard, bands, 0)
  claim lanes.twice(:area, k) == 2 * lane_total(cardboard, :area, k, bands)
  claim lanes.twice(:x, k) == 2 * lane_total(cardboard, :x, k, bands)
  claim lanes.twice(:y, k) == 2 * lane_total(cardboard, :y, k, bands)
}

proof fn lanes_have_band(cardboard: Grid, sum: Sum, band: Int, end: Int) {
  require 0 <= band < bands, 0 <= end <= band_rows
  decreases end

  spec top = band * band_rows
  claim lanes_total(cardboard, sum, end, band + 1) - lanes_total(cardboard, sum, end, band)
    == total_above(cardboard, sum, top + end) - total_above(cardboard, sum, top)

  if end > 0 {
    lanes_have_band(cardboard, sum, band, end - 1)
    row_is_whole(cardboard, sum, top + end - 1, cardboard.layers.size)
  }
}

proof fn lanes_have_every_row(cardboard: Grid, sum: Sum, count: Int) {
  require 0 <= count <= bands
  decreases count
  claim lanes_total(cardboard, sum, band_rows, count)
    == total_above(cardboard, sum, count * band_rows)

  if count > 0 {
    lanes_have_every_row(cardboard, sum, count - 1)
    lanes_have_band(cardboard, sum, count - 1, band_rows)
  }
}
