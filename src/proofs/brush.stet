// The bound on the brush's rounding. The three public lemmas say that a row which isn't left to
// shapes.stet gets the edges that the same formulas give in 64-bit floats. Nothing proves that
// a route's numbers meet their `require` lines, so brush.tests measures the error on real routes.
part of brush

// `found` is within `error` of `exact`, with enough to spare for `nearest_edge`'s own rounding.
spec fn is_near(found: F32, exact: F64, error: Ticks) -> Bool {
  (F64(found) - exact).abs() * F64(ticks_per_pixel) <= F64(error) - 17.3
}

spec fn is_on_grid(x: F64) -> Bool { -1024.5 < x < 1024.5 }

// The point on a line, `row` rows below its top.
pub proof fn line_is_near(x: F64, slope: F64, row: F32, largest: Extent) {
  spec run = slope * F64(row)

  require is_on_grid(x),
    slope.abs() <= 1e10,
    0.0 <= row <= F32(side),
    run.abs() <= F64(largest) + 1.0

  claim is_near(line_at(F32(x), F32(slope), row), x + run, error_for(largest))

  prove (F64(F32(slope) * row) - run).abs() <= run.abs() * 2e-7 + 1e-20 by { cases slope >= 0.0 }

  // From here on, a line rounds as an arc does.
  sum_is_near(x, F32(slope) * row, run, largest)
}

// The point on an arc, in a row that's so many rows and a fraction from each pole.
pub proof fn arc_is_near(
  x: F64,
  above: F32,
  top_fraction: F64,
  below: F32,
  bottom_fraction: F64,
  largest: Extent,
) {
  require is_on_grid(x), 0.0 <= above <= F32(side), 0.0 <= below <= F32(side)
  require 1e-7 <= top_fraction <= 1.0, 1e-7 <= bottom_fraction <= 1.0

  spec (to_top, to_bottom) = (F64(above) + top_fraction, F64(below) + bottom_fraction)
  spec half = (to_top * to_bottom).sqrt()
  spec found = half_width(above, F32(top_fraction), below, F32(bottom_fraction))

  require half <= F64(largest) + 1.0

  claim is_near(F32(x) - found, x - half, error_for(largest))

  (near_top, near_bottom) = (above + F32(top_fraction), below + F32(bottom_fraction))
  prove (F64(near_top) - to_top).abs() <= to_top * 1.2e-7
  prove (F64(near_bottom) - to_bottom).abs() <= to_bottom * 1.2e-7
  product_is_near(near_top, near_bottom, to_top, to_bottom)
  root_is_near(near_top * near_bottom, to_top * to_bottom)
  sum_is_near(x, -found, -half, largest)
}

// An edge that isn't in doubt is the one that's nearest the exact x.
pub proof fn sure_edge_is_nearest(found: F32, exact: F64, error: Ticks) {
  require is_on_grid(exact), is_near(found, exact, error)

  spec nearest = nearest_edge(found, error)
  spec edge = F64(Int(nearest.0) - middle)
  claim is_in_doubt(nearest.1, error) or edge - 0.5 < exact < edge + 0.5

  scaled = found * F32(ticks_per_pixel)
  ticks = scaled.to_int_clamped(-to_middle, to_middle)
  exact_ticks = exact * F64(ticks_per_pixel)
  prove F64(found).abs() <= 1024.51
  prove (F64(scaled) - F64(found) * F64(ticks_per_pixel)).abs() <= 16.02
  prove (F64(scaled) - exact_ticks).abs() <= F64(error) - 1.2
  ticks_are_near(scaled, exact_ticks, error)
  shifted = ticks + to_middle + ticks_per_pixel / 2 + error
  prove nearest.0 == shifted / ticks_per_pixel, nearest.1 <= shifted % ticks_per_pixel
  if not is_in_doubt(nearest.1, error) {
    middle_ticks = (Int(nearest.0) - middle) * ticks_per_pixel
    prove middle_ticks - ticks_per_pixel / 2 + error
      < ticks
      < middle_ticks + ticks_per_pixel / 2 - error
    prove if ticks == to_middle {
      edge == 1024.0
    } else {
      exact_ticks < F64(middle_ticks + ticks_per_pixel / 2 - 1)
    }

    prove if ticks == -to_middle {
      edge == -1024.0
    } else {
      exact_ticks > F64(middle_ticks - ticks_per_pixel / 2 + 1)
    }

    prove exact < edge + 0.5 by { cases ticks == to_middle }
    prove exact > edge - 0.5 by { cases ticks == -to_middle }
  }
}

proof fn product_is_near(a: F32, b: F32, exact_a: F64, exact_b: F64) {
  require 1e-8 <= exact_a <= 2050.0, (F64(a) - exact_a).abs() <= exact_a * 1.2e-7
  require 1e-8 <= exact_b <= 2050.0, (F64(b) - exact_b).abs() <= exact_b * 1.2e-7
  claim (F64(a * b) - exact_a * exact_b).abs() <= exact_a * exact_b * 3.05e-7
}

proof fn root_is_near(square: F32, exact: F64) {
  require 1e-17 <= exact <= 5e6, (F64(square) - exact).abs() <= exact * 3.05e-7
  claim (F64(square.sqrt()) - exact.sqrt()).abs() <= exact.sqrt() * 2.3e-7
}

proof fn sum_is_near(x: F64, run: F32, exact_run: F64, largest: Extent) {
  require is_on_grid(x), exact_run.abs() <= F64(largest) + 1.0
  require (F64(run) - exact_run).abs() <= exact_run.abs() * 2.3e-7 + 1e-20
  claim is_near(F32(x) + run, x + exact_run, error_for(largest))

  size = F64(largest)
  prove (F64(run) - exact_run).abs() <= (size + 1.0) * 2.31e-7
  prove (F64(F32(x)) - x).abs() <= 6.11e-5
  addition_is_near(F32(x), run, size)
  prove F64(error_for(largest)) >= 50.0 + size * 0.083
}

proof fn addition_is_near(a: F32, b: F32, size: F64) {
  require -1025.0 <= a <= 1025.0, 0.0 <= size <= 8192.0, F64(b).abs() <= size + 1.1

  spec error = (F64(a + b) - (F64(a) + F64(b))).abs()
  claim error <= 6.14e-5 + size * 6e-8

  prove error <= (F64(a).abs() + F64(b).abs()) * 5.97e-8 + 1e-11
}

// Clamping can only carry a point further in from the grid's edge.
proof fn ticks_are_near(scaled: F32, exact: F64, error: Ticks) {
  require exact.abs() <= 3e8, (F64(scaled) - exact).abs() <= F64(error) - 1.2

  spec ticks = scaled.to_int_clamped(-to_middle, to_middle)
  claim ticks == to_middle or exact < F64(ticks + error)
  claim ticks == -to_middle or exact > F64(ticks - error)
}
