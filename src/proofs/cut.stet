// Why a walk that's as long as both ends of every run shows that the drawing is one piece. Each
// passage is joined to the one before it, and none comes twice, so no run can have been left out.
part of cut

spec fn run_at(pixels: Grid, y: Int, layer: Int) -> Run {
  if not (0 <= y < side and 0 <= layer < pixels.layers.size) { return empty() }
  row(pixels.layers, y)[layer]
}

spec fn has_run(pixels: Grid, y: Int, layer: Int) -> Bool { run_at(pixels, y, layer).left != side }
spec fn overlap(a: Run, b: Run) -> Bool { max(a.left, b.left) < min(a.right, b.right) }

spec fn is_sorted(pixels: Grid) -> Bool {
  every y in 0..side + band_rows { runs.are_sorted_from(row(pixels.layers, y), 0) }
}

// In each of the first `count` layers, this row's run overlaps the next row's, or both are empty.
spec fn carries_on(pixels: Grid, y: Int, count: Int) -> Bool {
  every layer in 0..count {
    overlap(run_at(pixels, y, layer), run_at(pixels, y + 1, layer))
      or not (has_run(pixels, y, layer) or has_run(pixels, y + 1, layer))
  }
}

// The row above the grid counts as a last row too.
spec fn Slabs.is_last(self, y: Int) -> Bool {
  not 0 <= y < side or has_bit32(@last_rows[y / band_rows], y % band_rows)
}

spec fn Slabs.are_of(self, pixels: Grid) -> Bool {
  every y in 0..side { @is_last(y) or carries_on(pixels, y, pixels.layers.size) }
}

// A passage goes all the way through one slab.
spec fn Slabs.spans(self, passage: Passage) -> Bool {
  passage.top < passage.bottom
    and @is_last(passage.top - 1)
    and @is_last(passage.bottom - 1)
    and every y in passage.top..passage.bottom - 1 { not @is_last(y) }
}

// No area that comes away has one of these runs and not the other.
spec fn are_joined(pixels: Grid, y: Int, layer: Int, other_y: Int, other_layer: Int) -> Bool {
  every area: Set<(Int, Int)> {
    if pixels.comes_away(area) {
      is_in(area, pixels, y, layer) == is_in(area, pixels, other_y, other_layer)
    }
  }
}

spec fn is_in(area: Set<(Int, Int)>, pixels: Grid, y: Int, layer: Int) -> Bool {
  area.has((run_at(pixels, y, layer).left, y))
}

spec fn is_passage(pixels: Grid, slabs: Slabs, passage: Passage) -> Bool {
  slabs.spans(passage)
    and every y in passage.top..passage.bottom { has_run(pixels, y, passage.layer) }
}

spec fn can_walk(pixels: Grid, slabs: Slabs, passage: Passage) -> Bool {
  is_sorted(pixels) and slabs.are_of(pixels) and is_passage(pixels, slabs, passage)
}

spec fn leads_on(pixels: Grid, slabs: Slabs, passage: Passage, next: Passage) -> Bool {
  is_passage(pixels, slabs, next)
    and are_joined(pixels, passage.top, passage.layer, next.top, next.layer)
}

spec fn is_walk(pixels: Grid, slabs: Slabs, passages: [Passage]) -> Bool {
  passages.size > 0
    and every at in 0..passages.size { leads_on(pixels, slabs, passages[0], passages[at]) }
}

spec fn has_no_repeat(passages: [Passage]) -> Bool {
  every j in 0..passages.size {
    every i in 0..j { passages[i] != passages[j] }
  }
}

proof fn run_holds_together(pixels: Grid, area: Set<(Int, Int)>, y: Int, layer: Int, x: Int) {
  require pixels.comes_away(area), run_at(pixels, y, layer).has(x)
  decreases x
  claim pixels.is_cardboard(x, y), area.has((x, y)) == is_in(area, pixels, y, layer)

  if x > run_at(pixels, y, layer).left { run_holds_together(pixels, area, y, layer, x - 1) }
}

proof fn overlap_joins(pixels: Grid, y: Int, layer: Int, other_y: Int, other_layer: Int) {
  spec (run, other) = (run_at(pixels, y, layer), run_at(pixels, other_y, other_layer))

  require (y - other_y).abs() == 1, overlap(run, other)

  claim are_joined(pixels, y, layer, other_y, other_layer)

  prove every area: Set<(Int, Int)> {
    if pixels.comes_away(area) {
      is_in(area, pixels, y, layer) == is_in(area, pixels, other_y, other_layer)
    }
  } by {
    run_holds_together(pixels, area, y, layer, max(run.left, other.left))

    // The other run has that column too.
    run_holds_together(pixels, area, other_y, other_layer, max(run.left, other.left))
  }
}

proof fn slab_carries_on(pixels: Grid, slabs: Slabs, passage: Passage, y: Int) {
  require slabs.are_of(pixels), slabs.spans(passage), passage.top <= y < passage.bottom
  decreases y
  claim has_run(pixels, y, passage.layer) == has_run(pixels, passage.top, passage.layer)
  claim if has_run(pixels, y, passage.layer) {
    are_joined(pixels, passage.top, passage.layer, y, passage.layer)
  }

  if y > passage.top {
    slab_carries_on(pixels, slabs, passage, y - 1)
    if has_run(pixels, y, passage.layer) {
      overlap_joins(pixels, y - 1, passage.layer, y, passage.layer)
    }
  }
}

// If a layer has a run in one row of a slab, it has one in every row, and they're joined.
proof fn slab_is_joined(pixels: Grid, slabs: Slabs, passage: Passage, y: Int) {
  require slabs.are_of(pixels),
    slabs.spans(passage),
    passage.top <= y < passage.bottom,
    has_run(pixels, y, passage.layer)
  claim is_passage(pixels, slabs, passage),
    are_joined(pixels, passage.top, passage.layer, y, passage.layer)

  slab_carries_on(pixels, slabs, passage, y)
  prove every other in passage.top..passage.bottom { has_run(pixels, other, passage.layer) } by {
    slab_carries_on(pixels, slabs, passage, other)
  }
}

// The cut goes on from row `y` into the next slab.
proof fn step_is_joined(
  pixels: Grid,
  slabs: Slabs,
  passage: Passage,
  y: Int,
  next: Passage,
  next_y: Int,
) {
  require slabs.are_of(pixels), is_passage(pixels, slabs, passage), slabs.spans(next)
  require passage.top <= y < passage.bottom,
    next.top <= next_y < next.bottom,
    (y - next_y).abs() == 1
  require overlap(run_at(pixels, y, passage.layer), run_at(pixels, next_y, next.layer))
  claim leads_on(pixels, slabs, passage, next)

  // The chain goes along this passage, across the overlap, and along the next passage.
  slab_is_joined(pixels, slabs, passage, y)
  overlap_joins(pixels, y, passage.layer, next_y, next.layer)
  slab_is_joined(pixels, slabs, next, next_y)
}

// The cut turns back along another layer, whose run in row `y` overlaps the same `bridge`.
proof fn turn_is_joined(
  pixels: Grid,
  slabs: Slabs,
  passage: Passage,
  y: Int,
  next: Passage,
  bridge_y: Int,
  bridge_layer: Int,
) {
  spec bridge = run_at(pixels, bridge_y, bridge_layer)

  require slabs.are_of(pixels),
    is_passage(pixels, slabs, passage),
    next.top == passage.top,
    next.bottom == passage.bottom
  require passage.top <= y < passage.bottom, (y - bridge_y).abs() == 1
  require overlap(run_at(pixels, y, passage.layer), bridge),
    overlap(run_at(pixels, y, next.layer), bridge)

  claim leads_on(pixels, slabs, passage, next)

  // The chain goes along this passage, and onto the bridge.
  slab_is_joined(pixels, slabs, passage, y)
  overlap_joins(pixels, y, passage.layer, bridge_y, bridge_layer)

  // Then it leaves the bridge, and goes back along the next passage.
  overlap_joins(pixels, y, next.layer, bridge_y, bridge_layer)
  slab_is_joined(pixels, slabs, next, y)
}

// In a sorted row, the runs that start before an edge come first.
proof fn lefts_are_sorted(pixels: Grid, y: Int, edge: Int, end: Int) {
  require is_sorted(pixels), 0 <= y < side + band_rows, 0 <= end <= pixels.layers.size
  decreases end

  spec count = pixels.layers[..end].count(layer => layer.lefts[y] < edge)
  claim every at in 0..end { (row(pixels.layers, y)[at].left < edge) == (at < count) }

  if end > 0 { lefts_are_sorted(pixels, y, edge, end - 1) }
}

proof fn rights_are_sorted(pixels: Grid, y: Int, edge: Int, end: Int) {
  require is_sorted(pixels), 0 <= y < side, 0 <= end <= pixels.layers.size
  decreases end

  spec count = pixels.layers[..end].count(layer => layer.rights[y] <= edge)
  claim every at in 0..end { (row(pixels.layers, y)[at].right <= edge) == (at < count) }

  if end > 0 { rights_are_sorted(pixels, y, edge, end - 1) }
}

// If each passage decides the next, one that came twice would have led back to the first too soon.
spec fn is_cycle(passages: [Passage]) -> Bool {
  (every at in 1..passages.size { passages[at] != passages[0] }) and every j in 0..passages.size {
    every i in 0..j {
      if passages[i] == passages[j] {
        passages[i + 1] == if j + 1 < passages.size { passages[j + 1] } else { passages[0] }
      }
    }
  }
}

proof fn cycle_has_no_repeat(passages: [Passage], i: Int, j: Int) {
  require is_cycle(passages), 0 <= i < j < passages.size
  decreases passages.size - j
  claim passages[i] != passages[j]

  if j + 1 < passages.size { cycle_has_no_repeat(passages, i + 1, j + 1) }
}

// These count the runs in the first `count` layers of a row, or of `rows` rows.
spec fn runs_in_row(pixels: Grid, y: Int, count: Int) -> Int {
  if count <= 0 {
    0
  } else {
    runs_in_row(pixels, y, count - 1) + Int(has_run(pixels, y, count - 1))
  }
}

spec fn runs_in_band(pixels: Grid, top: Int, rows: Int, count: Int) -> Int {
  claim if count <= 0 { result == 0 }

  if rows <= 0 {
    0
  } else {
    runs_in_band(pixels, top, rows - 1, count) + runs_in_row(pixels, top + rows - 1, count)
  }
}

spec fn runs_above(pixels: Grid, end: Int) -> Int {
  if end <= 0 {
    0
  } else {
    runs_above(pixels, end - 1) + runs_in_row(pixels, end - 1, pixels.layers.size)
  }
}

proof fn row_is_counted(pixels: Grid, y: Int, depth: Int, count: Int) {
  require 0 <= y < side, pixels.depths[y / band_rows] <= depth <= count
  decreases count
  claim runs_in_row(pixels, y, count) == runs_in_row(pixels, y, depth)

  if count > depth { row_is_counted(pixels, y, depth, count - 1) }
}

proof fn band_is_counted(pixels: Grid, band: Int, depth: Int, rows: Int) {
  require 0 <= band < bands,
    pixels.depths[band] <= depth <= pixels.layers.size,
    0 <= rows <= band_rows
  decreases rows

  spec top = band * band_rows
  claim runs_above(pixels, top + rows)
    == runs_above(pixels, top) + runs_in_band(pixels, top, rows, depth)

  if rows > 0 {
    band_is_counted(pixels, band, depth, rows - 1)
    row_is_counted(pixels, top + rows - 1, depth, pixels.layers.size)
  }
}

spec fn Passage.passes(self, y: Int, layer: Int) -> Bool { @top <= y < @bottom and @layer == layer }

spec fn is_passed(passages: [Passage], y: Int, layer: Int) -> Bool {
  any at in 0..passages.size { passages[at].passes(y, layer) }
}

spec fn are_different_passages(pixels: Grid, slabs: Slabs, passages: [Passage]) -> Bool {
  has_no_repeat(passages)
    and every at in 0..passages.size { is_passage(pixels, slabs, passages[at]) }
}

proof fn end_is_passed_once(
  pixels: Grid,
  slabs: Slabs,
  passages: [Passage],
  y: Int,
  layer: Int,
  way: Way,
) {
  require are_different_passages(pixels, slabs, passages)
  decreases passages.size
  claim passages.count(passage => passage.passes(y, layer) and passage.way == way)
    <= Int(is_passed(passages, y, layer))

  if passages.last() is some(last) {
    rest = passages[..passages.size - 1]
    end_is_passed_once(pixels, slabs, rest, y, layer, way)
  }
}

// A row is crossed at most twice for each run, and less if the run in layer `missed` isn't passed.
proof fn row_is_crossed(
  pixels: Grid,
  slabs: Slabs,
  passages: [Passage],
  y: Int,
  count: Int,
  missed: Int,
) {
  require are_different_passages(pixels, slabs, passages), count >= 0
  decreases count

  spec is_missed =
    missed < count and has_run(pixels, y, missed) and not is_passed(passages, y, missed)
  claim passages.count(passage => passage.top <= y < passage.bottom and passage.layer < count)
      + Int(is_missed)
    <= 2 * runs_in_row(pixels, y, count)

  if count > 0 {
    layer = count - 1
    row_is_crossed(pixels, slabs, passages, y, layer, missed)
    end_is_passed_once(pixels, slabs, passages, y, layer, :up)
    end_is_passed_once(pixels, slabs, passages, y, layer, :down)
    prove passages.count(passage => passage.top <= y < passage.bottom and passage.layer < count)
      == passages.count(passage => passage.top <= y < passage.bottom and passage.layer < layer)
        + passages.count(passage => passage.passes(y, layer) and passage.way == :up)
        + passages.count(passage => passage.passes(y, layer) and passage.way == :down)
  }
}

spec fn length_above(passages: [Passage], end: Int) -> Int {
  passages.sum(passage => min(passage.bottom, end) - min(passage.top, end))
}

proof fn missed_run_shortens(
  pixels: Grid,
  slabs: Slabs,
  passages: [Passage],
  end: Int,
  y: Int,
  layer: Int,
) {
  require are_different_passages(pixels, slabs, passages), end >= 0
  require has_run(pixels, y, layer), not is_passed(passages, y, layer)
  decreases end
  claim length_above(passages, end) + Int(y < end) <= 2 * runs_above(pixels, end)

  if end > 0 {
    (last, count) = (end - 1, pixels.layers.size)
    missed_run_shortens(pixels, slabs, passages, last, y, layer)
    row_is_crossed(pixels, slabs, passages, last, count, layer)
    prove every passage in passages {
      passage.top < passage.bottom
        and has_run(pixels, passage.top, passage.layer)
        and passage.layer < count
    }

    prove length_above(passages, end)
      == length_above(passages, last)
        + passages.count(passage => passage.top <= last < passage.bottom and passage.layer < count)
  }
}

proof fn whole_walk_joins_run(pixels: Grid, slabs: Slabs, passages: [Passage], y: Int, layer: Int) {
  require slabs.are_of(pixels),
    is_walk(pixels, slabs, passages),
    has_no_repeat(passages),
    has_run(pixels, y, layer)
  require passages.sum(passage => passage.bottom - passage.top) == 2 * runs_above(pixels, side)
  claim are_joined(pixels, passages[0].top, passages[0].layer, y, layer)

  if not is_passed(passages, y, layer) {
    missed_run_shortens(pixels, slabs, passages, side, y, layer)
  }

  prove every at in 0..passages.size {
    if passages[at].passes(y, layer) {
      are_joined(pixels, passages[0].top, passages[0].layer, y, layer)
    }
  } by {
    slab_is_joined(pixels, slabs, passages[at], y)
  }
}

proof fn whole_walk_joins_all(pixels: Grid, slabs: Slabs, passages: [Passage]) {
  require slabs.are_of(pixels), is_walk(pixels, slabs, passages), has_no_repeat(passages)
  require passages.sum(passage => passage.bottom - passage.top) == 2 * runs_above(pixels, side)
  claim pixels.is_one_piece()

  (top, first) = (passages[0].top, passages[0].layer)
  prove has_run(pixels, top, first)
  start = Pixel { x: run_at(pixels, top, first).left, y: top }
  prove pixels.is_cardboard(start.x, start.y)
  prove every area: Set<(Int, Int)> {
    if pixels.comes_away(area) { pixels.is_all(area, is_in(area, pixels, top, first)) }
  } by {
    prove every y in 0..side {
      every x in 0..side {
        every layer in 0..pixels.layers.size {
          if row(pixels.layers, y)[layer].has(x) {
            area.has((x, y)) == is_in(area, pixels, top, first)
          }
        }
      }
    } by {
      run_holds_together(pixels, area, y, layer, x)
      whole_walk_joins_run(pixels, slabs, passages, y, layer)
    }
  }
}

// The rest is about masks of rows.
proof fn masks_split(mask: u32, at: Int) {
  require 0 <= at < 32
  claim every k in 0..32 {
    has_bit32(mask & (u32.max_value() <<% at), k) == (k >= at and has_bit32(mask, k))
  } by bits

  claim every k in 0..32 {
    has_bit32(mask & u32((1 << at) - 1), k) == (k < at and has_bit32(mask, k))
  } by bits
}

proof fn highest_bit(mask: u32) {
  claim mask == 0 or has_bit32(mask, mask.bit_width() - 1) by bits
  claim every k in 0..32 { k < mask.bit_width() or not has_bit32(mask, k) } by bits
}
