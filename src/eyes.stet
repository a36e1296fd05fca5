// Punches a creature's eyes out of its silhouette.
import ./grid { Coordinate, Grid, Pixel, pixels_per_inch, side }
import ./sketch { Point }

// The diameter of a hole punch, in millimeters.
pub type Punch = Int where 3 <= it <= 6

// An eye is punched around the center of a pixel, and takes each pixel whose center is inside it.
pub data Eye { center: Pixel, punch: Punch }

// `place` is on the grid, where a pixel's coordinates name its top left corner.
pub fn Eye.at(place: Point, punch: Punch) -> Eye {
  Eye { center: Pixel { x: pixel_at(place.x), y: pixel_at(place.y) }, punch }
}

fn pixel_at(position: F64) -> Coordinate {
  position.to_int(0, side - 1) else panic("an eye is on its creature")
}

// A circle that's this much wider than the punch, in tenths of a millimeter, has to be cardboard.
// That leaves a rim of 1 mm, and a pixel to spare for the corners of those beyond it.
const rim_tenths = 21

// `cardboard` is the silhouette without these eyes, and each of them had a full rim.
pub spec fn are_punched(eyes: [Eye], silhouette: Grid, cardboard: Grid) -> Bool {
  (every y in 0..side {
    every x in 0..side {
      cardboard.is_cardboard(x, y) == is_left(eyes, silhouette, x, y)
    }
  }) and have_rims(eyes, silhouette)
}

// No eye is too near the edge, or another eye.
pub spec fn have_rims(eyes: [Eye], silhouette: Grid) -> Bool {
  every at, eye in eyes {
    every y: Int {
      every x: Int {
        if eye.rim_takes_in(x, y) { is_left(eyes[..at], silhouette, x, y) }
      }
    }
  }
}

spec fn is_left(eyes: [Eye], silhouette: Grid, x: Int, y: Int) -> Bool {
  silhouette.is_cardboard(x, y) and every eye in eyes { not eye.takes_out(x, y) }
}

spec fn Eye.takes_out(self, x: Int, y: Int) -> Bool { is_within(@center, 10 * @punch, x, y) }

spec fn Eye.rim_takes_in(self, x: Int, y: Int) -> Bool {
  is_within(@center, 10 * @punch + 21, x, y)
}

// A pixel's center is in the circle that's `tenths` of a millimeter across. An inch has 254.
spec fn is_within(center: Pixel, tenths: Int, x: Int, y: Int) -> Bool {
  (dx, dy) = (x - center.x, y - center.y)
  4 * (dx * dx + dy * dy) * 254 * 254 <= tenths * tenths * pixels_per_inch * pixels_per_inch
}

// Returns false if an eye has no full rim. Those before it have then been punched.
pub fn punch_out(eyes: [Eye], edit pixels: Grid) -> Bool {
  claim result == have_rims(eyes, old pixels)
  claim if result { are_punched(eyes, old pixels, pixels) }

  for at, eye in eyes {
    invariant are_punched(eyes[..at], old pixels, pixels)

    if not Circle.around(eye.center, 10 * eye.punch + rim_tenths).is_all_in(pixels) { return false }
    Circle.around(eye.center, 10 * eye.punch).erase_from(edit pixels)
  }

  true
}

// The square of the radius is in pixels.
data Circle { center: Pixel, radius_squared: Size }

spec fn Circle.has(self, x: Int, y: Int) -> Bool {
  (x - @center.x) * (x - @center.x) + (y - @center.y) * (y - @center.y) <= @radius_squared
}

fn Circle.around(center: Pixel, tenths: Int) -> Circle {
  claim every y: Int {
    every x: Int { result.has(x, y) == is_within(center, tenths, x, y) }
  }

  scaled = tenths * pixels_per_inch
  Circle { center, radius_squared: scaled * scaled / (4 * 254 * 254) }
}

// Returns the rows `from..to` that have any of its pixels.
fn Circle.rows(self) -> (Int, Int) {
  claim every y: Int { (result.0 <= y < result.1) == @has(@center.x, y) }

  radius = @radius_squared.isqrt()
  (@center.y - radius, @center.y + radius + 1)
}

// Returns its pixels `from..to` in one of those rows.
fn Circle.span(self, y: Int) -> (Int, Int) {
  claim result.0 < result.1, every x: Int { (result.0 <= x < result.1) == @has(x, y) }

  half = (@radius_squared - (y - @center.y) * (y - @center.y)).isqrt()
  (@center.x - half, @center.x + half + 1)
}

fn Circle.is_all_in(self, pixels: Grid) -> Bool {
  claim result == every y: Int {
    every x: Int {
      if @has(x, y) { pixels.is_cardboard(x, y) }
    }
  }

  (top, bottom) = @rows()
  for y in top..bottom {
    (from, to) = @span(y)
    if not pixels.has_span(y, from, to) { return false }
  }

  true
}

fn Circle.erase_from(self, edit pixels: Grid) {
  claim every y in 0..side {
    every x in 0..side {
      pixels.is_cardboard(x, y) == ((old pixels).is_cardboard(x, y) and not @has(x, y))
    }
  }

  (top, bottom) = @rows()
  for y in top..bottom {
    invariant every row in 0..side {
      every x in 0..side {
        pixels.is_cardboard(x, row)
          == ((old pixels).is_cardboard(x, row) and not (row < y and @has(x, row)))
      }
    }

    (from, to) = @span(y)
    pixels.erase_span(y, from, to)
  }
}
