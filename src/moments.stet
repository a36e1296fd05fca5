// Sums the area and the balance moments of a silhouette, with vector instructions.
import ./grid { Grid, band_rows, bands, side }

// `area` counts the cardboard pixels, and `x` and `y` add up their coordinates. So the balance
// point is at (x / area, y / area).
pub data Moments { area: Int, x: Int, y: Int }

// This says what the sums are. Only the claim on `measure` and the tests use it.
fn measure_plainly(silhouette: Grid) -> Moments {
  var sums = Moments { area: 0, x: 0, y: 0 }
  for y in 0..side {
    for x in 0..side {
      if silhouette.has(x, y) {
        sums.area += 1
        sums.x += x
        sums.y += y
      }
    }
  }

  sums
}

// Each row of a band has a lane, and each step adds a whole run of pixels in every lane.
pub simd fn measure(silhouette: Grid) -> Moments {
  tested claim same as measure_plainly

  // A lane gets 64 rows, and no sum over a row is above 2^22, so 32 bits are enough.
  var areas = [i32(0); band_rows], twice_xs = [i32(0); band_rows], ys = [i32(0); band_rows]
  for band in 0..bands {
    top = band * band_rows
    for layer in silhouette.layers_of(band) {
      for k in 0..band_rows {
        (left, right) = (i32(layer.lefts[top + k]), i32(layer.rights[top + k]))
        width = right - left
        areas[k] += width
        twice_xs[k] += width * (left + right - 1)  // A run's x averages that of its end pixels.
        ys[k] += width * (i32(top) + i32(k))
      }
    }
  }

  var sums = Moments { area: 0, x: 0, y: 0 }
  for k in 0..band_rows {
    sums.area += areas[k]
    sums.x += twice_xs[k] / 2
    sums.y += ys[k]
  }

  sums
}
