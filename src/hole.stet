// Finds where to punch a silhouette so that it hangs upright. All distances are in pixels.
import ./grid { Coordinate, Grid, Pixel, side }
import ./moments { Moments }

pub const radius = 23  // 1 mm

// Cardboard has to reach this far from the hole's center, which leaves a rim of 4 mm.
pub const rim_radius = 115

// A creature that hung from just above its balance point would tip over for any slip of the
// scissors, so the hole is at least this far above it.
pub const min_rise = 182  // 8 mm

// The number of pixels within `radius` of the hole's center.
const hole_area = 1653

// `punched` has the sums for the cardboard that's left once the hole is made.
pub data Hole { center: Pixel, punched: Moments }

// Returns the highest good spot, which is the steadiest, or none if there isn't one.
pub fn find(silhouette: Grid, sums: Moments) -> Hole? {
  // There's a full rim of cardboard around the hole.
  claim if result is some(hole) { has_rim(silhouette, hole.center.x, hole.center.y) }

  // What's left balances within a pixel of the hole's column, and well below the hole.
  claim if result is some(Hole { center, punched }) {
    punched.area > 0
      and -punched.area <= punched.x - center.x * punched.area <= punched.area
      and punched.y >= (center.y + min_rise) * punched.area
  }

  // Rounding to a column is off by half a pixel at most. Punching moves the balance point straight
  // away from the hole, but it can't double that error while half of the cardboard is left.
  if sums.area < 2 * hole_area { return none }
  x: Coordinate = (2 * sums.x + sums.area).floor_div(2 * sums.area)
  balance_row: Coordinate = sums.y.floor_div(sums.area)
  y = try highest_rim(silhouette, x, balance_row - min_rise)
  punched = Moments {
    area: sums.area - hole_area,
    x: sums.x - x * hole_area,
    y: sums.y - y * hole_area,
  }

  Hole { center: Pixel { x, y }, punched }
}

spec fn is_in_rim(dx: Int, dy: Int) -> Bool { dx * dx + dy * dy <= rim_radius * rim_radius }

spec fn has_rim(silhouette: Grid, x: Int, y: Int) -> Bool {
  every row in y - rim_radius..=y + rim_radius {
    every column in x - rim_radius..=x + rim_radius {
      if is_in_rim(column - x, row - y) {
        0 <= column < side and 0 <= row < side and silhouette.has(column, row)
      }
    }
  }
}

// Returns the first row, down to `lowest`, where a hole in column `x` would have a full rim.
fn highest_rim(silhouette: Grid, x: Coordinate, lowest: Int) -> Coordinate? {
  require lowest + rim_radius < side
  claim if result is some(y) { y <= lowest and has_rim(silhouette, x, y) }

  if lowest < rim_radius { return none }
  gaps = List.filled_by(lowest + rim_radius + 1, y => nearest_gap(silhouette, x, y))
  for y in rim_radius..=lowest {
    if every row in y - rim_radius..=y + rim_radius { is_beyond_rim(gaps[row], row - y) } {
      return y
    }
  }

  none
}

fn is_beyond_rim(across: Size, down: Int) -> Bool {
  claim if result {
    every dx in -rim_radius..=rim_radius {
      if is_in_rim(dx, down) { -across < dx < across }
    }
  }

  across * across + down * down > rim_radius * rim_radius
}

// Returns how far it is along the row to a pixel that isn't cardboard. It looks no further than a
// rim could reach.
fn nearest_gap(silhouette: Grid, x: Coordinate, y: Int) -> Int {
  claim 0 <= result <= rim_radius + 1
  claim every column in x - result + 1..x + result { silhouette.has(column, y) }

  for distance in 0..=rim_radius {
    if not silhouette.has(x - distance, y) or not silhouette.has(x + distance, y) {
      return distance
    }
  }

  rim_radius + 1
}
