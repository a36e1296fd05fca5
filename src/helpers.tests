// The setup and the checks that the tests of several modules share.
import random { Rng }
import vectors { vec2 }
import ./anatomy { Plan }
import ./brush { Brush }
import ./creature { max_height, max_width }
import ./cut
import ./grid { Grid }
import ./hole { Hole }
import ./moments { Moments }
import ./outline { Outline }
import ./plain { Bitmap }
import ./sketch { Disc, Sketch }

pub fn disc_at(x: F64, y: F64, radius: F64) -> Disc { Disc { center: vec2(x, y), radius } }

// Returns a random sketch of this plan, at a creature's size.
pub fn fitted_sketch(plan: Plan, edit rng: Rng, is_mirrored: Bool = false) -> Sketch {
  anatomy.sketch_of(plan, edit rng).fitted(vec2(F64(max_width), F64(max_height)), is_mirrored)
}

pub fn draw(fitted: Sketch) -> Grid {
  var pixels = Grid.new(), pen = Brush.new()
  pen.draw(fitted, edit pixels)
  pixels
}

// Returns none if the cut refuses the drawing. Otherwise the grid is left with what it encloses.
pub fn outline_of(edit drawing: Grid) -> Outline? {
  passages = try cut.around(edit drawing)
  Outline.of(passages, drawing)
}

pub fn corners_of(line: Outline) -> List<(Int, Int)> {
  List.filled_by(line.corner_count(), index => {
    (x, y) = line.corner(index)
    (Int(x), Int(y))
  })
}

pub fn fill_box(edit pixels: Grid, left: Int, top: Int, right: Int, bottom: Int) {
  for y in top..bottom { pixels.fill_span(y, left, right) }
}

// Punches the hole pixel by pixel, and checks its rim and the balance of what's left.
pub fn expect_good_hole(cardboard: Bitmap, found: Hole) {
  var left = Moments { area: 0, x: 0, y: 0 }, nearest_gap_squared = Int.max_value()
  for y in -1..=grid.side {
    for x in -1..=grid.side {
      (dx, dy) = (x - found.center.x, y - found.center.y)
      if not cardboard.has(x, y) {
        nearest_gap_squared = min(nearest_gap_squared, dx * dx + dy * dy)
      } else if dx * dx + dy * dy > hole.radius * hole.radius {
        left = Moments { area: left.area + 1, x: left.x + x, y: left.y + y }
      }
    }
  }

  expect left == found.sums_left
  expect F64(nearest_gap_squared).sqrt() - F64(hole.radius) >= 4.0 * grid.pixels_per_mm
  expect (F64(left.x) / F64(left.area)).is_near(F64(found.center.x), 1.0)
  expect F64(left.y) / F64(left.area) - F64(found.center.y) >= 8.0 * grid.pixels_per_mm
}
