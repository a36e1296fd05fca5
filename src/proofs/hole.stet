// Why punching takes `hole_area` pixels from the sums, which balance at the hole's center, and why
// the search passes over no good spot.
part of hole

// How many pixels the hole has on each side of its middle column, `dy` rows from its center.
spec fn half_width(dy: Int) -> Int {
  opaque

  claim 0 <= result <= radius

  match dy.abs() {
    0 => 23
    1..=6 => 22
    7..=9 => 21
    10..=11 => 20
    12 => 19
    13..=14 => 18
    15 => 17
    16 => 16
    17 => 15
    18 => 14
    19 => 12
    20 => 11
    21 => 9
    22 => 6
    else => 0
  }
}

proof fn half_width_fits(dx: Int, dy: Int) {
  claim is_in_hole(dx, dy) == (dy.abs() <= radius and dx.abs() <= half_width(dy))

  if dy.abs() <= radius {
    half = half_width(dy)
    prove is_in_hole(half, dy) and not is_in_hole(half + 1, dy)
  }
}

// The hole's width in a row, and its area and its moment in the rows above `end`.
spec fn width(dy: Int) -> Int {
  if dy.abs() <= radius { 2 * half_width(dy) + 1 } else { 0 }
}

spec fn area_above(end: Int) -> Int {
  decreases end + radius

  if end <= -radius { 0 } else { area_above(end - 1) + width(end - 1) }
}

spec fn moment_above(end: Int) -> Int {
  decreases end + radius

  if end <= -radius { 0 } else { moment_above(end - 1) + width(end - 1) * (end - 1) }
}

proof fn hole_adds_up(end: Int) {
  require end > radius
  decreases end
  claim area_above(end) == hole_area, moment_above(end) == 0

  if end > radius + 1 { hole_adds_up(end - 1) }
}

proof fn punching_takes_run(cardboard: Grid, center: Pixel, sum: Sum, y: Int) {
  require has_rim(cardboard, center.x, center.y)
  claim moments.row_total(cardboard, sum, y) - row_total_left(cardboard, center, sum, y)
    == width(y - center.y) * term(sum, center.x, y)

  dy = y - center.y
  left = center.x - half_width(dy)
  run = Run { left, right: left + width(dy) }
  prove cardboard.is_cardboard(center.x - rim_radius, center.y),
    cardboard.is_cardboard(center.x + rim_radius, center.y)
  prove every x in 0..side { is_in_hole(x - center.x, dy) == run.has(x) } by {
    half_width_fits(x - center.x, dy)
  }

  prove moments.row_total(cardboard, sum, y)
    == row_total_left(cardboard, center, sum, y) + moments.run_total(run, sum, y, side)
  moments.run_adds_up(run, sum, y, side)
  prove moments.twice_of(run, sum, y) == 2 * (width(dy) * term(sum, center.x, y))
}

proof fn punching_takes_rows(cardboard: Grid, center: Pixel, sum: Sum, end: Int) {
  require has_rim(cardboard, center.x, center.y), end >= 0
  decreases end

  spec whole = range_list(0, end).sum(y => moments.row_total(cardboard, sum, y))
  spec left = range_list(0, end).sum(y => row_total_left(cardboard, center, sum, y))
  claim whole - left
    == area_above(end - center.y) * term(sum, center.x, center.y)
      + if sum is :y { moment_above(end - center.y) } else { 0 }

  prove cardboard.is_cardboard(center.x, center.y - rim_radius)
  if end > 0 {
    punching_takes_rows(cardboard, center, sum, end - 1)
    punching_takes_run(cardboard, center, sum, end - 1)
  }
}

proof fn punching_takes_hole(cardboard: Grid, center: Pixel, sum: Sum) {
  require has_rim(cardboard, center.x, center.y)
  claim total_left(cardboard, center, sum)
    == total(cardboard, sum) - hole_area * term(sum, center.x, center.y)

  prove cardboard.is_cardboard(center.x, center.y + rim_radius)

  punching_takes_rows(cardboard, center, sum, side)
  hole_adds_up(side - center.y)
}

// A rim has a square of 60 by 60 pixels in it.
proof fn rim_has_area(cardboard: Grid, center: Pixel) {
  require has_rim(cardboard, center.x, center.y)
  claim total(cardboard, :area) >= 3600

  prove cardboard.is_cardboard(center.x - 30, center.y - 30),
    cardboard.is_cardboard(center.x + 30, center.y + 30)

  (across, down) = (
    Run { left: center.x - 30, right: center.x + 30 },
    Run { left: center.y - 30, right: center.y + 30 },
  )
  moments.run_adds_up(down, :area, 0, side)
  prove every y in 0..side {
    moments.row_total(cardboard, :area, y) >= if down.has(y) { 60 } else { 0 }
  } by {
    if down.has(y) {
      prove every x in 0..side {
        if across.has(x) {
          is_in_rim(x - center.x, y - center.y) and cardboard.is_cardboard(x, y)
        }
      }

      prove moments.row_total(cardboard, :area, y) >= moments.run_total(across, :area, y, side)
      moments.run_adds_up(across, :area, y, side)
    }
  }

  prove every end in 0..=side {
    range_list(0, end).sum(y => moments.row_total(cardboard, :area, y))
      >= 60 * moments.run_total(down, :area, 0, end)
  }
}

proof fn gap_spoils_rims(cardboard: Grid, x: Int, y: Int, row: Int, gap: Int, shadow: Int) {
  require gap >= 0, shadow >= 0, is_in_rim(gap, row - y)
  require is_gap(cardboard, x, row, gap), is_shadow(gap, shadow)
  claim every passed in y..max(row + shadow, y) + 1 { not has_rim(cardboard, x, passed) } by {
    down = row - passed
    prove down * down <= shadow * shadow or down * down <= (row - y) * (row - y)
  }
}

spec fn gap_in(run: Run, x: Int) -> Int {
  min(min(x + 1 - run.left, run.right - x), rim_radius + 1)
}

// The most that any of a row's first `count` runs reaches on both sides of column `x`.
spec fn widest_gap(all: [Run], x: Int, count: Int) -> Int {
  require count <= all.size
  claim result >= 0, every i in 0..count { gap_in(all[i], x) <= result }
  claim result == 0 or any i in 0..count { gap_in(all[i], x) == result }

  if count <= 0 {
    0
  } else {
    max(widest_gap(all, x, count - 1), gap_in(all[count - 1], x))
  }
}

// This is where it matters that runs don't touch.
proof fn widest_is_gap(cardboard: Grid, x: Int, y: Int) {
  require 0 <= x < side, 0 <= y < side

  spec all = grid.row(cardboard.layers, y)
  claim is_gap(cardboard, x, y, widest_gap(all, x, cardboard.depths[y / band_rows]))
}
