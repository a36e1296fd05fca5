// Why punching takes `hole_area` pixels from the sums, which balance at the hole's center.
part of hole

// How many pixels the hole has on each side of its middle column, `dy` rows from its center.
spec fn half_width(dy: Int) -> Int {
  opaque

  claim 0 <= result <= radius

  match dy.abs() {
    0 => 23
    1..=6 => 22
    7..=9 => 21
    10..=11 => 20
    12 => 19
    13..=14 => 18
    15 => 17
    16 => 16
    17 => 15
    18 => 14
    19 => 12
    20 => 11
    21 => 9
    22 => 6
    else => 0
  }
}

proof fn half_width_fits(dx: Int, dy: Int) {
  claim is_in_hole(dx, dy) == (dy.abs() <= radius and dx.abs() <= half_width(dy))

  if dy.abs() <= radius {
    half = half_width(dy)
    prove is_in_hole(half, dy) and not is_in_hole(half + 1, dy) by { cases dy + radius }
    prove if dx.abs() <= half { dx * dx <= half * half } else { dx * dx >= (half + 1) * (half + 1) }
  }
}

// The hole's width in a row, and its area and its moment in the rows above `end`.
spec fn width(dy: Int) -> Int {
  if dy.abs() <= radius { 2 * half_width(dy) + 1 } else { 0 }
}

spec fn area_above(end: Int) -> Int {
  decreases end + radius

  if end <= -radius { 0 } else { area_above(end - 1) + width(end - 1) }
}

spec fn moment_above(end: Int) -> Int {
  decreases end + radius

  if end <= -radius { 0 } else { moment_above(end - 1) + width(end - 1) * (end - 1) }
}

proof fn hole_adds_up(end: Int) {
  require end > radius
  decreases end
  claim area_above(end) == hole_area, moment_above(end) == 0

  if end > radius + 1 {
    hole_adds_up(end - 1)
  } else {
    prove area_above(radius + 1) == hole_area by { unfold area_above(radius + 1) 48 }
    prove moment_above(radius + 1) == 0 by { unfold moment_above(radius + 1) 48 }
  }
}

proof fn punching_takes_run(silhouette: Grid, center: Pixel, sum: Sum, y: Int) {
  require has_rim(silhouette, center.x, center.y)
  claim moments.row_total(silhouette, sum, y) - row_total_left(silhouette, center, sum, y)
    == width(y - center.y) * term(sum, center.x, y)

  dy = y - center.y
  left = center.x - half_width(dy)
  run = Run { left, right: left + width(dy) }
  prove silhouette.is_cardboard(center.x - rim_radius, center.y),
    silhouette.is_cardboard(center.x + rim_radius, center.y)
  prove every x in 0..side { is_in_hole(x - center.x, dy) == run.has(x) } by {
    half_width_fits(x - center.x, dy)
  }

  prove every x in 0..side {
    if run.has(x) {
      is_in_rim(x - center.x, dy) and silhouette.is_cardboard(x, y)
    }
  }

  prove moments.row_total(silhouette, sum, y)
    == row_total_left(silhouette, center, sum, y) + moments.run_total(run, sum, y, side)
  moments.run_adds_up(run, sum, y, side)
  prove moments.twice_of(run, sum, y) == 2 * (width(dy) * term(sum, center.x, y))
}

proof fn punching_takes_rows(silhouette: Grid, center: Pixel, sum: Sum, end: Int) {
  require has_rim(silhouette, center.x, center.y), end >= 0
  decreases end

  spec whole = range_list(0, end).sum(y => moments.row_total(silhouette, sum, y))
  spec left = range_list(0, end).sum(y => row_total_left(silhouette, center, sum, y))
  claim whole - left
    == area_above(end - center.y) * term(sum, center.x, center.y)
      + if sum is :y { moment_above(end - center.y) } else { 0 }

  prove silhouette.is_cardboard(center.x, center.y - rim_radius)
  if end > 0 {
    punching_takes_rows(silhouette, center, sum, end - 1)
    punching_takes_run(silhouette, center, sum, end - 1)
  }
}

proof fn punching_takes_hole(silhouette: Grid, center: Pixel, sum: Sum) {
  require has_rim(silhouette, center.x, center.y)
  claim total_left(silhouette, center, sum)
    == total(silhouette, sum) - hole_area * term(sum, center.x, center.y)

  prove silhouette.is_cardboard(center.x, center.y + rim_radius)

  punching_takes_rows(silhouette, center, sum, side)
  hole_adds_up(side - center.y)
}
