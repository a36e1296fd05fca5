import random
import vectors { vec2 }
import ./anatomy { Plan }
import ./helpers
import ./plain { Bitmap }

fn expect_same_pixels(fitted: Sketch) {
  expect Bitmap.of(helpers.draw(fitted)) == plain.draw(fitted)
}

test "a creature has the pixels that its discs and links give" (seed: u64, plan: Plan) {
  var rng = random.new(seed)
  expect_same_pixels(anatomy.sketch_of(plan, edit rng).fitted(vec2(2000.0, 1680.0), seed % 2 == 0))
}

// Wanders about the middle of the grid. A larger `wildness` makes it turn and swell more abruptly.
fn wandering_stroke(seed: u64, wildness: F64) -> List<Disc> {
  var rng = random.new(seed), discs = List<Disc>()
  var center = vec2(1024.0, 1024.0), heading = 7.0 * rng.float(), radius = 100.0 * rng.float()
  turn = 0.4 * (rng.float() - 0.5)
  for _ in 0..rng.below(60) {
    discs.push(Disc { center, radius })
    step = 14.0 * rng.float()
    heading += turn + 3.0 * wildness * (rng.float() - 0.5)
    center += vec2(heading.cos(), heading.sin()) * step
    radius = (radius + 3.0 * wildness * step * (rng.float() - 0.5)).clamp(0.0, 150.0)
  }

  discs
}

test "so does a stroke of any length that turns, swells and doubles back" (seed: u64) {
  for wildness in [0.0, 0.05, 0.3, 1.0, 2.0] {
    expect_same_pixels(Sketch { strokes: [wandering_stroke(seed, wildness)] })
  }
}

test "so does a stroke whose edges fall exactly on the middles of pixels" (
  steps: List<(i8, i8, u8)>,
  is_between_rows: Bool,
) {
  nudge = if is_between_rows { 0.25 } else { 0.0 }
  stroke = steps.map(((x, y, radius)) => Disc {
    center: vec2(300.0 + F64(x) / 2.0, 300.0 + F64(y) / 2.0 + nudge),
    radius: F64(radius) / 2.0,
  })

  expect_same_pixels(Sketch { strokes: [stroke] })
}

test "so do the longest lines and the largest disc" {
  small = Disc { center: vec2(3.3, 3.3), radius: 3.3 }
  far = each(vec2(2044.7, 2044.7), vec2(2044.7, 3.6), vec2(3.6, 2044.7))
  expect_same_pixels(Sketch { strokes: [[small, Disc { ..small, center: far }]] })
  expect_same_pixels(Sketch { strokes: [[Disc { center: vec2(1024.0, 1024.0), radius: 1024.0 }]] })
}
