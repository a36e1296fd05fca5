// Sums the area and the balance moments of a grid's cardboard, with vector instructions.
part proofs/moments

import ./grid { Band, Grid, Layer, band_rows, bands, row, side }
import ./runs { Run }

// `area` counts the cardboard pixels, and `x` and `y` add up their coordinates. So the balance
// point is at (x / area, y / area).
pub data Moments { area: Int, x: Int, y: Int }

// Claims name one of the three sums by this.
pub spec type Sum = area | x | y

// What one pixel adds to a sum.
pub spec fn term(sum: Sum, x: Int, y: Int) -> Int {
  match sum {
    :area => 1
    :x => x
    :y => y
  }
}

pub spec fn row_total(cardboard: Grid, sum: Sum, y: Int) -> Int {
  range_list(0, side).sum(x => if cardboard.is_cardboard(x, y) { term(sum, x, y) } else { 0 })
}

// What the sums are: a term for each pixel of cardboard.
pub spec fn total(cardboard: Grid, sum: Sum) -> Int {
  range_list(0, side).sum(y => row_total(cardboard, sum, y))
}

pub spec fn Moments.get(self, sum: Sum) -> Int {
  match sum {
    :area => @area
    :x => @x
    :y => @y
  }
}

pub spec fn Moments.are_of(self, cardboard: Grid) -> Bool {
  @area == total(cardboard, :area) and @x == total(cardboard, :x) and @y == total(cardboard, :y)
}

// The plain loop. Only the claim on `measure` and the tests use it.
fn measure_plainly(cardboard: Grid) -> Moments {
  claim result.are_of(cardboard)

  var sums = Moments { area: 0, x: 0, y: 0 }
  for y in 0..side {
    invariant every sum: Sum { sums.get(sum) == total_above(cardboard, sum, y) }

    for x in 0..side {
      invariant every sum: Sum {
        sums.get(sum) == total_above(cardboard, sum, y) + total_before(cardboard, sum, x, y)
      }

      if cardboard.has(x, y) {
        sums.area += 1
        sums.x += x
        sums.y += y
      }
    }
  }

  sums
}

// Each row of a band has a lane, and each step adds a whole run of pixels in every lane.
pub simd fn measure(cardboard: Grid) -> Moments {
  claim result.are_of(cardboard)
  claim same as measure_plainly
  claim never panics

  var lanes = Lanes {}
  for band in 0..bands {
    invariant lanes.have_added(cardboard, band, 0)

    for at, layer in cardboard.layers_of(band) {
      invariant lanes.have_added(cardboard, band, at)

      proof lanes_have_room(lanes, cardboard, band, at)
      spec before = lanes
      lanes.add(layer, band)
      proof lanes_add_layer(before, lanes, cardboard, band, at)
    }

    proof lanes_end_band(lanes, cardboard, band)
  }

  var sums = Moments { area: 0, x: 0, y: 0 }
  for k in 0..band_rows {
    invariant every sum: Sum { sums.get(sum) == lanes_total(cardboard, sum, k, bands) }

    proof lane_is_whole(lanes, cardboard, k)
    sums.area += lanes.areas[k]
    sums.x += lanes.twice_xs[k] / 2
    sums.y += lanes.ys[k]
  }

  prove every sum: Sum {
    lanes_total(cardboard, sum, band_rows, bands) == total(cardboard, sum)
  } by {
    lanes_have_every_row(cardboard, sum, bands)
  }

  sums
}

// A lane gets 64 rows, and no sum over a row is above 2^22, so 32 bits are enough.
data Lanes {
  areas: [i32; band_rows] = [0; band_rows],
  twice_xs: [i32; band_rows] = [0; band_rows],
  ys: [i32; band_rows] = [0; band_rows],
}

inline fn Lanes.add(edit self, layer: Layer, band: Band) {
  proved require @have_room()
  claim never panics
  claim every k in 0..band_rows { @has_grown(old self, layer, band, k) }

  // The claim above proves that these sums never wrap. A plain `+=` would still test for overflow,
  // which keeps the loop from being vectorized on a processor without AVX2.
  top = band * band_rows
  for k in 0..band_rows {
    (left, right) = (i32(layer.lefts[top + k]), i32(layer.rights[top + k]))
    width = right - left
    @areas[k] +%= width
    @twice_xs[k] +%= width * (left + right - 1)  // A run's x averages that of its end pixels.
    @ys[k] +%= width * (i32(top) + i32(k))
  }
}
