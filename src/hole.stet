// Finds where to make the thread's hole in a creature's cardboard, so that it hangs upright. Any
// eyes to punch are already out. All distances are in pixels.
part proofs/hole

import ./grid { Coordinate, Grid, Pixel, band_rows, side }
import ./moments { Moments, Sum, term, total }
import ./runs { Run }

pub const radius = 23  // 1 mm

// Cardboard has to reach this far from the hole's center, which leaves a rim of 4 mm.
pub const rim_radius = 115

// A creature that hung from just above its balance point would tip over for any slip of the
// scissors, so the hole is at least this far above it.
pub const min_rise = 182  // 8 mm

// Those are enough in millimeters, of which an inch has 25.4.
claim (rim_radius - radius) * 254 >= 40 * grid.pixels_per_inch
claim min_rise * 254 >= 80 * grid.pixels_per_inch

// The number of pixels within `radius` of the hole's center.
const hole_area = 1653

// `sums_left` are the sums for the cardboard that's left once the hole is made.
pub data Hole { center: Pixel, sums_left: Moments }

// A thread through this hole holds the cardboard, and it hangs upright.
pub spec fn Hole.suits(self, cardboard: Grid) -> Bool {
  Hole { center, sums_left } = self

  // The hole has a full rim, its sums are those of the cardboard that's left, and that balances
  // within a pixel of the hole's column, and well below the hole.
  has_rim(cardboard, center.x, center.y)
    and sums_left.area == total_left(cardboard, center, :area)
    and sums_left.x == total_left(cardboard, center, :x)
    and sums_left.y == total_left(cardboard, center, :y)
    and sums_left.area > 0
    and -sums_left.area <= sums_left.x - center.x * sums_left.area <= sums_left.area
    and sums_left.y >= (center.y + min_rise) * sums_left.area
}

spec fn is_in_hole(dx: Int, dy: Int) -> Bool { dx * dx + dy * dy <= radius * radius }

// A sum over the pixels that are left once a hole is made at `center`.
pub spec fn total_left(cardboard: Grid, center: Pixel, sum: Sum) -> Int {
  range_list(0, side).sum(y => row_total_left(cardboard, center, sum, y))
}

spec fn row_total_left(cardboard: Grid, center: Pixel, sum: Sum, y: Int) -> Int {
  range_list(0, side).sum(x => {
    is_left = cardboard.is_cardboard(x, y) and not is_in_hole(x - center.x, y - center.y)
    if is_left { term(sum, x, y) } else { 0 }
  })
}

// A good spot has a full rim, is in the column that's nearest to where the cardboard balances
// without the hole, and is at least `min_rise` above that point.
pub spec fn is_good_spot(cardboard: Grid, x: Int, y: Int) -> Bool {
  area = total(cardboard, :area)
  has_rim(cardboard, x, y)
    and -area <= 2 * (total(cardboard, :x) - x * area) < area
    and total(cardboard, :y) >= (y + min_rise) * area
}

// Returns the highest good spot, which is the steadiest, or none if there isn't one.
pub fn find(cardboard: Grid) -> Hole? {
  claim if result is some(hole) { hole.suits(cardboard) }
  claim if result is some(hole) { hole.sums_left.area == total(cardboard, :area) - hole_area }
  claim if result is some(hole) { is_good_spot(cardboard, hole.center.x, hole.center.y) }

  // No good spot is passed over.
  claim every spot: Pixel {
    if is_good_spot(cardboard, spot.x, spot.y) { result is some(hole) and hole.center.y <= spot.y }
  }

  prove every spot: Pixel {
    if has_rim(cardboard, spot.x, spot.y) { total(cardboard, :area) >= 2 * hole_area }
  } by {
    rim_has_area(cardboard, spot)
  }

  sums = moments.measure(cardboard)

  // Rounding to a column is off by half a pixel at most. Punching moves the balance point straight
  // away from the hole, but it can't double that error while half of the cardboard is left.
  if sums.area < 2 * hole_area { return none }
  x: Coordinate = (2 * sums.x + sums.area).floor_div(2 * sums.area)
  balance_row: Coordinate = sums.y.floor_div(sums.area)
  prove every spot: Pixel {
    if is_good_spot(cardboard, spot.x, spot.y) { spot.x == x and spot.y <= balance_row - min_rise }
  }

  y = try highest_rim(cardboard, x, balance_row - min_rise)
  sums_left = Moments {
    area: sums.area - hole_area,
    x: sums.x - x * hole_area,
    y: sums.y - y * hole_area,
  }

  center = Pixel { x, y }
  proof {
    punching_takes_hole(cardboard, center, :area)
    punching_takes_hole(cardboard, center, :x)
    punching_takes_hole(cardboard, center, :y)
  }

  Hole { center, sums_left }
}

spec fn is_in_rim(dx: Int, dy: Int) -> Bool { dx * dx + dy * dy <= rim_radius * rim_radius }

spec fn has_rim(cardboard: Grid, x: Int, y: Int) -> Bool {
  every row in y - rim_radius..=y + rim_radius {
    every column in x - rim_radius..=x + rim_radius {
      if is_in_rim(column - x, row - y) { cardboard.is_cardboard(column, row) }
    }
  }
}

// The rows that a rim spans, rounded up to whole vectors.
const window = 256

// How far it is along a row to a pixel that isn't cardboard, or one more than a rim could reach.
type Gap = i16 where 0 <= it <= rim_radius + 1

// Returns the first row, down to `lowest`, where a hole in column `x` would have a full rim.
simd fn highest_rim(cardboard: Grid, x: Coordinate, lowest: Int) -> Coordinate? {
  require lowest + rim_radius < side
  claim if result is some(y) { y <= lowest and has_rim(cardboard, x, y) }
  claim every y in 0..lowest + 1 {
    if has_rim(cardboard, x, y) { result is some(found) and found <= y }
  }

  prove every y in 0..rim_radius { not has_rim(cardboard, x, y) }

  if lowest < rim_radius { return none }

  // A row's gap spoils the rim of any hole that's within its `shadow` of rows.
  var gaps: [Gap; side + band_rows] = [0; side + band_rows]
  var shadows: [Gap; side + band_rows] = [0; side + band_rows]
  for band in 0..(lowest + rim_radius) / band_rows + 1 {
    invariant every row in 0..band * band_rows { is_gap(cardboard, x, row, gaps[row]) }
    invariant every row in 0..band * band_rows { is_shadow(gaps[row], shadows[row]) }

    found = nearest_gaps(cardboard, x, band)
    for k in 0..band_rows {
      gaps[band * band_rows + k] = found[k]
      shadows[band * band_rows + k] = shadow_of(found[k])
    }
  }

  var y: Int = rim_radius
  while y <= lowest {
    invariant every passed in 0..y { not has_rim(cardboard, x, passed) }

    var jump: i16 = 0
    for k in 0..window {
      invariant jump >= 0

      // No row that's jumped over has a full rim.
      invariant every passed in y..y + jump { not has_rim(cardboard, x, passed) }
      invariant if jump == 0 {
        every row in y - rim_radius..y - rim_radius + k { is_beyond_rim(gaps[row], i16(row - y)) }
      }

      (row, down) = (y - rim_radius + k, i16(k - rim_radius))
      clears_row = max(down + shadows[row] + 1, 1)
      prove if not is_beyond_rim(gaps[row], down) {
        every passed in y..y + clears_row { not has_rim(cardboard, x, passed) }
      } by {
        gap_spoils_rims(cardboard, x, y, row, gaps[row], shadows[row])
      }

      jump = max(jump, if is_beyond_rim(gaps[row], down) { 0 } else { clears_row })
    }

    if jump == 0 { return y }
    y += jump
  }

  none
}

// There's cardboard along the row wherever it's less than `gap` from column `x`.
spec fn is_solid(cardboard: Grid, x: Int, row: Int, gap: Int) -> Bool {
  every column in x - gap + 1..x + gap { cardboard.is_cardboard(column, row) }
}

// The cardboard also ends there, unless that's too far to matter.
spec fn is_gap(cardboard: Grid, x: Int, row: Int, gap: Int) -> Bool {
  is_solid(cardboard, x, row, gap)
    and (gap > rim_radius
      or not cardboard.is_cardboard(x - gap, row)
      or not cardboard.is_cardboard(x + gap, row))
}

spec fn is_shadow(gap: Int, shadow: Int) -> Bool { gap > rim_radius or is_in_rim(gap, shadow) }

inline fn is_beyond_rim(across: Gap, down: i16) -> Bool {
  require -rim_radius <= down < window - rim_radius
  claim result == not is_in_rim(across, down)
  claim if result {
    every dx in -rim_radius..=rim_radius {
      if is_in_rim(dx, down) { -across < dx < across }
    }
  }

  across * across > rim_radius * rim_radius - down * down
}

inline fn shadow_of(gap: Gap) -> Gap {
  claim is_shadow(gap, result)

  room = F32(max(i32(rim_radius * rim_radius) - i32(gap) * i32(gap), 0))
  i16(room.sqrt().to_int(0, rim_radius) else panic("a rim is no taller than its radius"))
}

inline fn nearest_gaps(cardboard: Grid, x: Coordinate, band: grid.Band) -> [Gap; band_rows] {
  claim every k in 0..band_rows { is_gap(cardboard, x, band * band_rows + k, result[k]) }

  top = band * band_rows
  var gaps: [Gap; band_rows] = [0; band_rows]
  for at, layer in cardboard.layers_of(band) {
    invariant every k in 0..band_rows {
      gaps[k] == widest_gap(grid.row(cardboard.layers, top + k), x, at)
    }

    for k in 0..band_rows {
      // This isn't above 0 unless the run has the column.
      gap = min(i16(x) + 1 - layer.lefts[top + k], layer.rights[top + k] - i16(x))
      gaps[k] = max(gaps[k], min(gap, rim_radius + 1))
    }
  }

  prove every k in 0..band_rows { is_gap(cardboard, x, top + k, gaps[k]) } by {
    widest_is_gap(cardboard, x, top + k)
  }

  gaps
}
