// The setup and the checks that the tests of several modules share.
import random { Rng }
import vectors { vec2 }
import ./anatomy { Plan }
import ./brush { Brush }
import ./creature { max_height, max_width }
import ./cut
import ./grid { Grid }
import ./hole { Hole }
import ./moments { Moments }
import ./outline { Outline }
import ./plain { Bitmap }
import ./sketch { Disc, Sketch }

pub fn disc_at(x: F64, y: F64, radius: F64) -> Disc { Disc { center: vec2(x, y), radius } }

// Returns a random sketch of this plan, at a creature's size.
pub fn fitted_sketch(plan: Plan, edit rng: Rng, is_mirrored: Bool = false) -> Sketch {
  anatomy.sketch_of(plan, edit rng).fitted(vec2(F64(max_width), F64(max_height)), is_mirrored)
}

pub fn draw(fitted: Sketch) -> Grid {
  var pixels = Grid.new(), pen = Brush.new()
  pen.draw(fitted, edit pixels)
  pixels
}

// Returns none if the cut refuses the drawing. Otherwise the grid is left with what it encloses.
pub fn outline_of(edit drawing: Grid) -> Outline? {
  passages = try cut.around(edit drawing)
  Outline.of(passages, drawing)
}

pub fn corners_of(line: Outline) -> List<(Int, Int)> {
  List.filled_by(line.corner_count(), index => {
    (x, y) = line.corner(index)
    (Int(x), Int(y))
  })
}

pub fn fill_box(edit pixels: Grid, left: Int, top: Int, right: Int, bottom: Int) {
  for y in top..bottom { pixels.fill_span(y, left, right) }
}

// Each word is a row, in which # is cardboard.
pub fn picture(rows: Str) -> Grid {
  var pixels = Grid.new()
  for y, row in rows.words().list() {
    for x, pixel in row.bytes {
      if pixel == '#' { pixels.fill_span(y, x, x + 1) }
    }
  }

  pixels
}

// Each of these is the top left corner of a square of 24 pixels, in another part of the grid.
pub const tangle_corners = [0, 20, grid.side - 24]

// Replaces the drawing with random lines, each a pixel thick, in one of those squares.
pub fn draw_tangle(edit drawing: Grid, corner: Int, edit rng: Rng) {
  drawing.clear()
  for _ in 0..rng.below(60) {
    (width, height) = if rng.chance(0.5) {
      (1, rng.between(1, 24))
    } else {
      (rng.between(1, 24), 1)
    }

    (left, top) = (corner + rng.between(0, 24 - width), corner + rng.between(0, 24 - height))
    fill_box(edit drawing, left, top, left + width, top + height)
  }
}

// Punches the hole pixel by pixel, and checks its rim and the balance of what's left.
pub fn expect_good_hole(cardboard: Bitmap, found: Hole) {
  var left = Moments { area: 0, x: 0, y: 0 }, nearest_gap_squared = Int.max_value()
  for y in -1..=grid.side {
    for x in -1..=grid.side {
      (dx, dy) = (x - found.center.x, y - found.center.y)
      if not cardboard.has(x, y) {
        nearest_gap_squared = min(nearest_gap_squared, dx * dx + dy * dy)
      } else if dx * dx + dy * dy > hole.radius * hole.radius {
        left = Moments { area: left.area + 1, x: left.x + x, y: left.y + y }
      }
    }
  }

  expect left == found.sums_left
  expect F64(nearest_gap_squared).sqrt() - F64(hole.radius) >= 4.0 * grid.pixels_per_mm
  expect (F64(left.x) / F64(left.area)).is_near(F64(found.center.x), 1.0)
  expect F64(left.y) / F64(left.area) - F64(found.center.y) >= 8.0 * grid.pixels_per_mm
}
