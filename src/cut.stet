// Finds the one cut around a drawing.
//
// Most rows have the same runs as the row above, only a little shifted. A slab is a stretch of such
// rows, and the cut passes through it along one end of one layer's runs. So the cut only has to
// choose its way where one slab meets the next.
import ./grid { Coordinate, Edge, Grid, band_rows, bands, no_run, row, side }
import ./runs

// The cut goes clockwise: down the right ends of runs, and up the left ends.
pub type Way = up | down

// The cut's passage through the slab that has the rows `top..bottom`.
pub data Leg { top: Coordinate, bottom: Edge, layer: Size, way: Way }

// Returns the cut, from the top of the highest row's first run, and leaves in the grid what it
// encloses. So any gap in the drawing, as between crossed legs, becomes cardboard. Returns none if
// the drawing is empty, or if the cut would leave some of it behind. Pixels that only meet at a
// corner don't hold together.
pub fn around(edit drawing: Grid) -> List<Leg>? {
  drawing.sort_runs()
  slabs = Slabs.of(drawing)
  var legs = follow_edge(drawing, slabs, try first_row(drawing))
  if legs.sum(leg => leg.bottom - leg.top) == 2 * slabs.runs { return legs }

  // Across each slab, the legs come in pairs that enclose some of its runs.
  legs.sort_by_int(leg => (leg.top * side + leg.layer) * 2 + Int(leg.way))
  var enclosed = 0
  for at in 0..legs.size by 2 {
    invariant is_in_order(drawing)

    (left, right) = (legs[at], legs[at + 1])
    enclosed += (right.layer - left.layer + 1) * (left.bottom - left.top)
    if left.layer < right.layer {
      for y in left.top..left.bottom {
        invariant is_in_order(drawing)

        drawing.join_runs(y, left.layer, right.layer)
      }
    }
  }

  if enclosed < slabs.runs { return none }
  drawing.sort_runs()
  follow_edge(drawing, Slabs.of(drawing), legs[0].top)
}

spec fn is_in_order(drawing: Grid) -> Bool {
  every y in 0..side { runs.are_in_order(row(drawing.layers, y)) }
}

fn first_row(drawing: Grid) -> Coordinate? {
  band = try drawing.depths.find_where(depth => depth > 0)
  top = band * band_rows
  top + try drawing.layers[0].lefts[top..].find_where(left => left != no_run)
}

// Each band has a bit for each row that's the last of its slab. `runs` counts the whole grid's.
type Slabs { last_rows: [u32; bands], runs: Int }

simd fn Slabs.of(sorted: Grid) -> Slabs {
  var last_rows = [u32(0); bands], runs = 0
  for band in 0..bands {
    top = band * band_rows
    depth = max(sorted.depths[band], sorted.depths[min(band + 1, bands - 1)])

    // These are the right ends of the runs in the layer before, in each row and the one below it.
    var passed = [i16(0); band_rows], passed_below = [i16(0); band_rows], changes: u32 = 0
    for layer in sorted.layers[..depth] {
      var has_run: u32 = 0
      for k in 0..band_rows {
        (left, right) = (layer.lefts[top + k], layer.rights[top + k])
        (left_below, right_below) = (layer.lefts[top + k + 1], layer.rights[top + k + 1])
        are_joined = max(left, left_below) < min(right, right_below)
        are_empty = min(left, left_below) == no_run
        are_alone = (passed[k] <= left_below) & (passed_below[k] <= left)
        changes |= if (are_joined & are_alone) | are_empty { 0 } else { u32(1) << k }
        has_run |= if left != no_run { u32(1) << k } else { 0 }
        (passed[k], passed_below[k]) = (right, right_below)
      }

      runs += has_run.count_ones()
    }

    last_rows[band] = changes
  }

  Slabs { last_rows, runs }
}

// Returns the bottom edge of the slab that has this row, which has to have a run.
fn Slabs.bottom_of(self, y: Coordinate) -> Edge {
  var band = y / band_rows, later = @last_rows[band] & (u32.max_value() <<% (y % band_rows))
  while later == 0 {
    band += 1
    later = @last_rows[band]
  }

  band * band_rows + later.trailing_zeros() + 1
}

fn Slabs.top_of(self, y: Coordinate) -> Coordinate {
  var band = y / band_rows, earlier = @last_rows[band] & ((u32(1) << (y % band_rows)) - 1)
  while earlier == 0 and band > 0 {
    band -= 1
    earlier = @last_rows[band]
  }

  band * band_rows + earlier.bit_width()
}

inline fn Slabs.going_down(self, top: Coordinate, layer: Size) -> Leg {
  Leg { top, bottom: @bottom_of(top), layer, way: :down }
}

inline fn Slabs.going_up(self, bottom: Edge, layer: Size) -> Leg {
  Leg { top: @top_of(bottom - 1), bottom, layer, way: :up }
}

fn follow_edge(sorted: Grid, slabs: Slabs, top: Coordinate) -> List<Leg> {
  first = slabs.going_down(top, 0)
  var legs = List<Leg>(), leg = first
  legs.reserve(256)
  loop {
    legs.push(leg)
    leg = match leg.way {
      :down => after_going_down(sorted, slabs, leg)
      :up => after_going_up(sorted, slabs, leg)
    }

    if leg == first { return legs }
  }
}

inline fn after_going_down(sorted: Grid, slabs: Slabs, leg: Leg) -> Leg {
  (y, below) = (leg.bottom - 1, leg.bottom)
  (left, right) = (sorted.layers[leg.layer].lefts[y], sorted.layers[leg.layer].rights[y])

  // Only the last run below that starts before this one's end can lead on.
  starting_before = sorted.layers.count(layer => layer.lefts[below] < right)
  if starting_before == 0 or sorted.layers[starting_before - 1].rights[below] <= left {
    return Leg { ..leg, way: :up }
  }

  right_below = sorted.layers[starting_before - 1].rights[below]
  if sorted.layers.get(leg.layer + 1) is some(next) and next.lefts[y] < right_below {
    return Leg { ..leg, layer: leg.layer + 1, way: :up }
  }

  slabs.going_down(below, starting_before - 1)
}

inline fn after_going_up(sorted: Grid, slabs: Slabs, leg: Leg) -> Leg {
  if leg.top == 0 { return Leg { ..leg, way: :down } }
  (y, above) = (leg.top, leg.top - 1)
  (left, right) = (sorted.layers[leg.layer].lefts[y], sorted.layers[leg.layer].rights[y])

  // Only the first run above that ends after this one's start can lead on.
  ending_before = sorted.layers.count(layer => layer.rights[above] <= left)
  if ending_before == sorted.layers.size or sorted.layers[ending_before].lefts[above] >= right {
    return Leg { ..leg, way: :down }
  }

  left_above = sorted.layers[ending_before].lefts[above]
  if leg.layer > 0 and sorted.layers[leg.layer - 1].rights[y] > left_above {
    return Leg { ..leg, layer: leg.layer - 1, way: :down }
  }

  slabs.going_up(y, ending_before)
}
