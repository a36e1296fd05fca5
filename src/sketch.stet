// A creature as strokes of a round brush, and how those become pixels. As on the grid, y points
// down.
import vectors { Vec2, vec2 }
import ./grid { Grid }

pub type Point = Vec2<F64>
pub data Disc { center: Point, radius: F64 }

// The brush moves straight from each disc to the next, and swells or shrinks as it goes.
pub type Stroke = List<Disc>

// What's printed on a creature for a child to color. It isn't cut, so it weighs nothing.
pub type Feature = eye | smile | spot
pub data Marking { feature: Feature, disc: Disc }

pub data Sketch { strokes: List<Stroke> = [], markings: List<Marking> = [] }

// Cardboard that's thinner than 3 mm would tear as it's cut.
const min_radius = 1.5 * grid.pixels_per_mm

// Returns the sketch in pixels, as large as fits in `size` at the grid's top left corner.
pub fn Sketch.fitted(self, size: Point, is_mirrored: Bool) -> Sketch {
  var low = vec2(F64.infinity(), F64.infinity()), high = -low
  for stroke in @strokes {
    for disc in stroke {
      low = low.min(disc.center - vec2(disc.radius, disc.radius))
      high = high.max(disc.center + vec2(disc.radius, disc.radius))
    }
  }

  // The margin leaves room for thin strokes to be thickened.
  margin = vec2(min_radius, min_radius)
  scales = (size - margin * 2.0).over(high - low)
  scale = min(scales.x, scales.y)
  stretch = vec2(if is_mirrored { -scale } else { scale }, scale)
  shift = margin - vec2(if is_mirrored { high.x } else { low.x }, low.y).times(stretch)

  var fitted = copy self
  for edit marking in fitted.markings { marking.disc = marking.disc.moved(stretch, shift) }
  for edit stroke in fitted.strokes {
    for edit disc in stroke {
      disc = disc.moved(stretch, shift)
      disc.radius = max(disc.radius, min_radius)
    }
  }

  fitted
}

fn Disc.moved(self, stretch: Point, shift: Point) -> Disc {
  Disc { center: @center.times(stretch) + shift, radius: @radius * stretch.y }
}

// Sets each pixel whose center the brush passes over. The sketch has to be fitted to the grid.
pub fn Sketch.draw(self) -> Grid {
  var pixels = Grid.new()
  for stroke in @strokes {
    for at, disc in stroke {
      draw_disc(edit pixels, disc)
      if at > 0 { draw_link(edit pixels, stroke[at - 1], disc) }
    }
  }

  pixels
}

fn nearest_edge(position: F64) -> grid.Edge {
  position.round().to_int(0, grid.side) else panic("a fitted sketch stays on the grid")
}

fn draw_disc(edit pixels: Grid, disc: Disc) {
  Disc { center, radius } = disc
  for y in nearest_edge(center.y - radius)..nearest_edge(center.y + radius) {
    down = F64(y) + 0.5 - center.y
    half = max(radius * radius - down * down, 0.0).sqrt()  // Rounding may go just below 0.
    pixels.fill_span(y, nearest_edge(center.x - half), nearest_edge(center.x + half))
  }
}

// Fills the space between the two lines that touch both discs.
fn draw_link(edit pixels: Grid, from: Disc, to: Disc) {
  distance = (to.center - from.center).length()
  if distance <= (from.radius - to.radius).abs() { return }  // One disc holds the other.

  along = (to.center - from.center) * (1.0 / distance)
  taper = (from.radius - to.radius) / distance
  across = along.perpendicular() * (1.0 - taper * taper).sqrt()
  left = along * taper + across
  right = along * taper - across
  draw_convex(edit pixels, [
    from.center + left * from.radius,
    to.center + left * to.radius,
    to.center + right * to.radius,
    from.center + right * from.radius,
  ])
}

fn draw_convex(edit pixels: Grid, corners: [Point; 4]) {
  var top = corners[0].y, bottom = top
  for corner in corners { (top, bottom) = (min(top, corner.y), max(bottom, corner.y)) }

  for y in nearest_edge(top)..nearest_edge(bottom) {
    level = F64(y) + 0.5
    var left = F64.infinity(), right = -left
    for at, from in corners {
      to = corners[(at + 1) % 4]
      if (from.y < level) != (to.y < level) {
        x = from.x + (to.x - from.x) * (level - from.y) / (to.y - from.y)
        (left, right) = (min(left, x), max(right, x))
      }
    }

    if left < right { pixels.fill_span(y, nearest_edge(left), nearest_edge(right)) }
  }
}
