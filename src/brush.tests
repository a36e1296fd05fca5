import random
import vectors { vec2 }
import ./anatomy { Plan }
import ./helpers { fitted_sketch }
import ./plain { Bitmap }
import ./shapes { Link, touch }

fn expect_same_pixels(fitted: Sketch) {
  expect Bitmap.of(helpers.draw(fitted)) == plain.draw(fitted)
}

test "a creature has the pixels that its discs and links give" (seed: u64, plan: Plan) {
  var rng = random.new(seed)
  expect_same_pixels(fitted_sketch(plan, edit rng, is_mirrored: seed % 2 == 0))
}

// Wanders about the middle of the grid. A larger `wildness` makes it turn and swell more abruptly.
fn wandering_stroke(seed: u64, wildness: F64) -> List<Disc> {
  var rng = random.new(seed), discs = List<Disc>()
  var center = vec2(1024.0, 1024.0), heading = 7.0 * rng.float(), radius = 100.0 * rng.float()
  turn = 0.4 * (rng.float() - 0.5)
  for _ in 0..rng.below(60) {
    discs.push(Disc { center, radius })
    step = 14.0 * rng.float()
    heading += turn + 3.0 * wildness * (rng.float() - 0.5)
    center += vec2(heading.cos(), heading.sin()) * step
    radius = (radius + 3.0 * wildness * step * (rng.float() - 0.5)).clamp(0.0, 150.0)
  }

  discs
}

test "so does a stroke of any length that turns, swells and doubles back" (seed: u64) {
  for wildness in [0.0, 0.05, 0.3, 1.0, 2.0] {
    expect_same_pixels(Sketch { strokes: [wandering_stroke(seed, wildness)] })
  }
}

test "so does a stroke whose edges fall exactly on the middles of pixels" (
  steps: List<(i8, i8, u8)>,
  is_between_rows: Bool,
) {
  nudge = if is_between_rows { 0.25 } else { 0.0 }
  stroke = steps.map(((x, y, radius)) => Disc {
    center: vec2(300.0 + F64(x) / 2.0, 300.0 + F64(y) / 2.0 + nudge),
    radius: F64(radius) / 2.0,
  })

  expect_same_pixels(Sketch { strokes: [stroke] })
}

test "so do the longest lines and the largest disc" {
  small = Disc { center: vec2(3.3, 3.3), radius: 3.3 }
  far = each(vec2(2044.7, 2044.7), vec2(2044.7, 3.6), vec2(3.6, 2044.7))
  expect_same_pixels(Sketch { strokes: [[small, Disc { ..small, center: far }]] })
  expect_same_pixels(Sketch { strokes: [[Disc { center: vec2(1024.0, 1024.0), radius: 1024.0 }]] })
}

test "so does a line that's within a few ticks of the middles of pixels, far from the grid's middle" (
  seed: u64,
) {
  var rng = random.new(seed), strokes = List<List<Disc>>()
  for start in [10, 60, 110, 1900, 1950, 2000] {
    (x, radius) = (F64(start + rng.below(10)) + 0.5, F64(rng.between(1, 9)))
    strokes.push([100.3, 1900.3].map(y => {
      Disc { center: vec2(x + 60.0 * (rng.float() - 0.5) / F64(ticks_per_pixel), y), radius }
    }))
  }

  expect_same_pixels(Sketch { strokes })
}

// Returns the least and the greatest x of a stroke in one row, in 64-bit floats and not rounded.
fn exact_span(discs: [Disc], y: Int) -> (F64, F64)? {
  level = F64(y) + 0.5
  var xs = List<F64>()
  for at, disc in discs {
    down = level - disc.center.y
    if down.abs() < disc.radius {
      half = (disc.radius * disc.radius - down * down).sqrt()
      xs.extend([disc.center.x - half, disc.center.x + half])
    }

    before = discs[max(at - 1, 0)]
    link = Link.between(before, disc)
    if not link.exists { continue }
    for direction in [link.left, link.right] {
      (from, to) = (touch(before, direction), touch(disc, direction))
      if (from.y < level) != (to.y < level) {
        xs.push(from.x + (to.x - from.x) * (level - from.y) / (to.y - from.y))
      }
    }
  }

  (try xs.min_by(x => x), try xs.max_by(x => x))
}

// A bound that's too small seldom changes a pixel, so this measures the error itself, in every row.
fn expect_within_error(discs: [Disc]) {
  var brush = Brush.new(), first: DiscNumber = 0
  brush.route.survey(discs)
  if brush.route.is_close_call { return }

  // This is what the proof of `sure_edge_is_nearest` needs.
  allowed = (F64(brush.route.error) - 17.3) / F64(ticks_per_pixel)
  loop {
    last: DiscNumber = min(brush.route.sweep_end(first), discs.size - 1)
    brush.outermost = [untraced; 2 * rightward]
    brush.trace_sweep(discs, first, last)
    (top, bottom) = brush.route.rows(first, last)
    for y in top..bottom {
      (left, right) = exact_span(discs[first..last + 1], y) else panic("a sweep has no gaps")
      expect (F64(middle) + F64(brush.outermost[y])).is_near(left, allowed)
      expect (F64(middle) - F64(brush.outermost[rightward + y])).is_near(right, allowed)
    }

    if last == discs.size - 1 { return }
    first = last
  }
}

test "each traced point of a creature is within the route's error" (seed: u64, plan: Plan) {
  var rng = random.new(seed)
  fitted = fitted_sketch(plan, edit rng, is_mirrored: seed % 2 == 0)
  for stroke in fitted.strokes { expect_within_error(stroke) }
}

test "so is each point of a wild stroke" (seed: u64) {
  for wildness in [0.0, 0.05, 0.3, 1.0, 2.0] {
    discs = wandering_stroke(seed, wildness)
    if not discs.is_empty() { expect_within_error(discs.first_items(max_links + 1)) }
  }
}

test "so is each point of a long or a large stroke, and of one that just leaves the grid" (
  seed: u64,
) {
  var rng = random.new(seed)
  for largest in [0.01, 5.0, 1000.0] {
    expect_within_error(List.filled_by(2, _ => {
      radius = largest * rng.float()
      room = F64(side) - 2.0 * radius
      Disc { center: vec2(radius + room * rng.float(), radius + room * rng.float()), radius }
    }))
  }

  expect_within_error([500.3, 505.3].map(y => Disc {
    center: vec2(1.55 + 0.9 * rng.float(), y),
    radius: 2.0,
  }))
}
