// A creature as strokes of a round brush. As on the grid, y points down.
import vectors { Vec2, vec2 }
import ./grid

pub type Point = Vec2<F64>
pub data Disc { center: Point, radius: F64 }

// The brush moves straight from each disc to the next, and swells or shrinks as it goes.
pub type Stroke = List<Disc>

// What's printed on a creature for a child to color. It isn't cut, so it weighs nothing.
pub type Feature = eye | smile | spot
pub data Marking { feature: Feature, disc: Disc }

pub data Sketch { strokes: List<Stroke> = [], markings: List<Marking> = [] }

// Cardboard that's thinner than 3 mm would tear as it's cut.
const min_radius = 1.5 * grid.pixels_per_mm

// Returns the sketch in pixels, as large as fits in `size` at the grid's top left corner.
pub fn Sketch.fitted(self, size: Point, is_mirrored: Bool) -> Sketch {
  var low = vec2(F64.infinity(), F64.infinity()), high = -low
  for stroke in @strokes {
    for disc in stroke {
      low = low.min(disc.center - vec2(disc.radius, disc.radius))
      high = high.max(disc.center + vec2(disc.radius, disc.radius))
    }
  }

  // The margin leaves room for thin strokes to be thickened.
  margin = vec2(min_radius, min_radius)
  scales = (size - margin * 2.0).over(high - low)
  scale = min(scales.x, scales.y)
  stretch = vec2(if is_mirrored { -scale } else { scale }, scale)
  shift = margin - vec2(if is_mirrored { high.x } else { low.x }, low.y).times(stretch)

  var fitted = copy self
  for edit marking in fitted.markings { marking.disc = marking.disc.moved(stretch, shift) }
  for edit stroke in fitted.strokes {
    for edit disc in stroke {
      disc = disc.moved(stretch, shift)
      disc.radius = max(disc.radius, min_radius)
    }
  }

  fitted
}

fn Disc.moved(self, stretch: Point, shift: Point) -> Disc {
  Disc { center: @center.times(stretch) + shift, radius: @radius * stretch.y }
}
