// Finds the one cut around a drawing.
//
// Most rows have the same runs as the row above, only a little shifted. A slab is a stretch of such
// rows, and the cut passes through it along one end of one layer's runs. So the cut only has to
// choose its way where one slab meets the next.
part proofs/cut

import ./grid { Coordinate, Edge, Grid, Pixel, band_rows, bands, no_run, row, side }
import ./runs { Run, empty }

// The cut goes clockwise: down the right ends of runs, and up the left ends.
pub type Way = up | down

// The part of the cut that goes through the slab that has the rows `top..bottom`.
pub data Passage { top: Coordinate, bottom: Edge, layer: Size, way: Way }

// Returns the cut, from the top of the highest row's first run, and leaves in the grid what it
// encloses. So any gap in the drawing, as between crossed legs, becomes cardboard. Returns none if
// the drawing is empty, or if the cut would leave some of it behind. Pixels that only meet at a
// corner don't hold together.
pub fn around(edit drawing: Grid) -> List<Passage>? {
  claim if result is not none { drawing.is_one_piece() }
  claim has_all_of(drawing, old drawing)  // Nothing that was drawn is lost.

  walk = try walk_around(edit drawing)
  if walk.is_whole() { return take walk.passages }

  // Across each slab, the passages come in pairs that enclose some of its runs.
  var passages = take walk.passages
  passages.sort_by_int(passage => (passage.top * side + passage.layer) * 2 + Int(passage.way))
  var enclosed = 0
  for at in 0..passages.size by 2 {
    invariant is_in_order(drawing), has_all_of(drawing, old drawing)

    (left, right) = (passages[at], passages[at + 1])
    enclosed += (right.layer - left.layer + 1) * (left.bottom - left.top)
    if left.layer < right.layer {
      for y in left.top..left.bottom { drawing.join_runs(y, left.layer, right.layer) }
    }
  }

  if enclosed < walk.runs { return none }
  filled = try walk_around(edit drawing)
  if not filled.is_whole() { panic("what a cut encloses is one piece, with no gaps") }
  take filled.passages
}

spec fn has_all_of(now: Grid, before: Grid) -> Bool {
  every y in 0..side {
    every x in 0..side {
      if before.is_cardboard(x, y) { now.is_cardboard(x, y) }
    }
  }
}

// A walk around the piece that has the highest pixel. `runs` counts the whole grid's.
data Walk { passages: List<Passage>, runs: Int }

// Returns whether the walk is long enough to pass both ends of every run.
fn Walk.is_whole(self) -> Bool {
  @passages.sum(passage => passage.bottom - passage.top) == 2 * @runs
}

fn walk_around(edit drawing: Grid) -> Walk? {
  claim if result is some(walk) and walk.is_whole() returns true { drawing.is_one_piece() }
  claim is_in_order(drawing), has_all_of(drawing, old drawing)

  drawing.sort_runs()
  slabs = Slabs.of(drawing)
  passages = follow_edge(drawing, slabs, try first_row(drawing))
  proof if passages.sum(passage => passage.bottom - passage.top) == 2 * slabs.runs {
    whole_walk_joins_all(drawing, slabs, passages)
  }

  Walk { passages, runs: slabs.runs }
}

spec fn is_in_order(drawing: Grid) -> Bool {
  every y in 0..side { runs.are_in_order(row(drawing.layers, y)) }
}

fn first_row(drawing: Grid) -> Coordinate? {
  claim if result is some(y) { has_run(drawing, y, 0) and not has_run(drawing, y - 1, 0) }

  band = try drawing.depths.find_where(depth => depth > 0)
  top = band * band_rows
  top + try drawing.layers[0].lefts[top..].find_where(left => left != no_run)
}

// Each band has a bit for each row that's the last of its slab. `runs` counts the whole grid's.
type Slabs { last_rows: [u32; bands], runs: Int }

simd fn Slabs.of(sorted: Grid) -> Slabs {
  claim result.are_of(sorted), result.runs == runs_above(sorted, side)

  var last_rows = [u32(0); bands], run_count = 0
  for band in 0..bands {
    invariant every y in 0..band * band_rows {
      has_bit32(last_rows[y / band_rows], y % band_rows)
        or carries_on(sorted, y, sorted.layers.size)
    }

    top = band * band_rows
    depth = max(sorted.depths[band], sorted.depths[min(band + 1, bands - 1)])

    // These are the right ends of the runs in the layer before, in each row and the one below it.
    var passed = [i16(0); band_rows], passed_below = [i16(0); band_rows], changes: u32 = 0
    for at, layer in sorted.layers[..depth] {
      invariant run_count == runs_above(sorted, top) + runs_in_band(sorted, top, band_rows, at)
      invariant every k in 0..band_rows { has_bit32(changes, k) or carries_on(sorted, top + k, at) }

      var with_run: u32 = 0
      for k in 0..band_rows {
        invariant Int(with_run) < 1 << k
        invariant with_run.count_ones()
          == runs_in_band(sorted, top, k, at + 1) - runs_in_band(sorted, top, k, at)
        invariant every lane in 0..band_rows {
          has_bit32(changes, lane)
            or carries_on(sorted, top + lane, if lane < k { at + 1 } else { at })
        }

        (left, right) = (layer.lefts[top + k], layer.rights[top + k])
        (left_below, right_below) = (layer.lefts[top + k + 1], layer.rights[top + k + 1])
        are_joined = max(left, left_below) < min(right, right_below)
        are_empty = min(left, left_below) == no_run
        are_alone = (passed[k] <= left_below) & (passed_below[k] <= left)
        prove run_at(sorted, top + k, at) == Run { left, right }
        prove run_at(sorted, top + k + 1, at) == Run { left: left_below, right: right_below }

        changes |= if (are_joined & are_alone) | are_empty { 0 } else { u32(1) << k }
        with_run |= if left != no_run { u32(1) << k } else { 0 }
        (passed[k], passed_below[k]) = (right, right_below)
      }

      run_count += with_run.count_ones()
    }

    proof band_is_counted(sorted, band, depth, band_rows)
    last_rows[band] = changes
  }

  Slabs { last_rows, runs: run_count }
}

// Returns the bottom edge of the slab that has this row, which has to have a run.
fn Slabs.bottom_of(self, y: Coordinate) -> Edge {
  claim result > y, @is_last(result - 1), every other in y..result - 1 { not @is_last(other) }

  var band = y / band_rows, later = @last_rows[band] & (u32.max_value() <<% (y % band_rows))
  proof masks_split(@last_rows[band], y % band_rows)
  while later == 0 {
    invariant every k in 0..band_rows {
      has_bit32(later, k) == (band * band_rows + k >= y and has_bit32(@last_rows[band], k))
    }

    band += 1
    later = @last_rows[band]
  }

  band * band_rows + later.trailing_zeros() + 1
}

fn Slabs.top_of(self, y: Coordinate) -> Coordinate {
  claim result <= y, @is_last(result - 1), every other in result..y { not @is_last(other) }

  var band = y / band_rows, earlier = @last_rows[band] & ((u32(1) << (y % band_rows)) - 1)
  while earlier == 0 and band > 0 {
    invariant 0 <= band <= y / band_rows,
      every other in (band + 1) * band_rows..y { not @is_last(other) }
    invariant every k in 0..band_rows {
      has_bit32(earlier, k) == (band * band_rows + k < y and has_bit32(@last_rows[band], k))
    }

    band -= 1
    earlier = @last_rows[band]
  }

  proof highest_bit(earlier)
  band * band_rows + earlier.bit_width()
}

inline fn Slabs.going_down(self, top: Coordinate, layer: Size) -> Passage {
  Passage { top, bottom: @bottom_of(top), layer, way: :down }
}

inline fn Slabs.going_up(self, bottom: Edge, layer: Size) -> Passage {
  Passage { top: @top_of(bottom - 1), bottom, layer, way: :up }
}

fn follow_edge(sorted: Grid, slabs: Slabs, top: Coordinate) -> List<Passage> {
  proved require is_sorted(sorted), slabs.are_of(sorted)
  proved require has_run(sorted, top, 0), not has_run(sorted, top - 1, 0)
  claim is_walk(sorted, slabs, result), has_no_repeat(result)

  first = slabs.going_down(top, 0)
  proof slab_is_joined(sorted, slabs, first, top)
  var passages = List<Passage>(), passage = first
  passages.reserve(256)
  loop {
    spec path = passages + [passage]

    invariant path[0] == first, every at in 1..path.size { path[at] != first }
    invariant is_walk(sorted, slabs, path)
    invariant every at in 0..passages.size {
      passage_after(sorted, slabs, passages[at]) == path[at + 1]
    }

    passages.push(passage)
    passage = passage_after(sorted, slabs, passage)
    if passage == first {
      prove every j in 0..passages.size {
        every i in 0..j { passages[i] != passages[j] }
      } by {
        cycle_has_no_repeat(passages, i, j)
      }

      return passages
    }
  }
}

inline fn passage_after(sorted: Grid, slabs: Slabs, passage: Passage) -> Passage {
  claim if can_walk(sorted, slabs, passage) { leads_on(sorted, slabs, passage, result) }

  match passage.way {
    :down => after_going_down(sorted, slabs, passage)
    :up => after_going_up(sorted, slabs, passage)
  }
}

inline fn after_going_down(sorted: Grid, slabs: Slabs, passage: Passage) -> Passage {
  claim if can_walk(sorted, slabs, passage) { leads_on(sorted, slabs, passage, result) }

  (y, below) = (passage.bottom - 1, passage.bottom)
  (left, right) = (sorted.layers[passage.layer].lefts[y], sorted.layers[passage.layer].rights[y])

  // Only the last run below that starts before this one's end can lead on.
  starting_before = sorted.layers.count(layer => layer.lefts[below] < right)
  proof if is_sorted(sorted) { lefts_are_sorted(sorted, below, right, sorted.layers.size) }
  if starting_before == 0 or sorted.layers[starting_before - 1].rights[below] <= left {
    return Passage { ..passage, way: :up }
  }

  right_below = sorted.layers[starting_before - 1].rights[below]
  if sorted.layers.get(passage.layer + 1) is some(next) and next.lefts[y] < right_below {
    back = Passage { ..passage, layer: passage.layer + 1, way: :up }
    proof if can_walk(sorted, slabs, passage) {
      turn_is_joined(sorted, slabs, passage, y, back, below, starting_before - 1)
    }

    return back
  }

  onward = slabs.going_down(below, starting_before - 1)
  proof if can_walk(sorted, slabs, passage) {
    step_is_joined(sorted, slabs, passage, y, onward, below)
  }

  onward
}

inline fn after_going_up(sorted: Grid, slabs: Slabs, passage: Passage) -> Passage {
  claim if can_walk(sorted, slabs, passage) { leads_on(sorted, slabs, passage, result) }

  if passage.top == 0 { return Passage { ..passage, way: :down } }
  (y, above) = (passage.top, passage.top - 1)
  (left, right) = (sorted.layers[passage.layer].lefts[y], sorted.layers[passage.layer].rights[y])

  // Only the first run above that ends after this one's start can lead on.
  ending_before = sorted.layers.count(layer => layer.rights[above] <= left)
  proof if is_sorted(sorted) { rights_are_sorted(sorted, above, left, sorted.layers.size) }
  if ending_before == sorted.layers.size or sorted.layers[ending_before].lefts[above] >= right {
    return Passage { ..passage, way: :down }
  }

  left_above = sorted.layers[ending_before].lefts[above]
  if passage.layer > 0 and sorted.layers[passage.layer - 1].rights[y] > left_above {
    back = Passage { ..passage, layer: passage.layer - 1, way: :down }
    proof if can_walk(sorted, slabs, passage) {
      turn_is_joined(sorted, slabs, passage, y, back, above, ending_before)
    }

    return back
  }

  onward = slabs.going_up(y, ending_before)
  proof if can_walk(sorted, slabs, passage) {
    step_is_joined(sorted, slabs, passage, y, onward, above)
  }

  onward
}
