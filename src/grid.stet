// The square of pixels that a creature is drawn on. A pixel that's set is cardboard. x counts from
// the left, and y from the top.
part proofs/grid

import ./runs { Run, empty }

pub const side = 2048

// A pixel is an eighth of a printer's point, so the grid is about 90 mm square.
pub const pixels_per_inch = 576
pub const pixels_per_mm = F64(pixels_per_inch) / 25.4

// The number of a column or a row of pixels.
pub type Coordinate = Int where 0 <= it < side

// A line between pixels. Pixel n lies between edges n and n + 1.
pub type Edge = Int where 0 <= it <= side

// Vector code works on a band of rows at a time, with a lane for each row.
pub const band_rows = 32
pub const bands = side / band_rows
pub type Band = Int where 0 <= it < bands
pub type ShortEdge = i16 where 0 <= it <= side
pub type BandEdges = [ShortEdge; band_rows]

pub data Pixel { x: Coordinate, y: Coordinate }

// A row is kept as its runs of cardboard, which never overlap or touch. A layer holds one run of
// each row, the pixels `lefts[y]..rights[y]`. It also has an empty band below the grid.
pub data Layer { lefts: [ShortEdge; side + band_rows], rights: [ShortEdge; side + band_rows] }

// Both ends of an empty run are here, so that it sorts last.
pub const no_run: ShortEdge = side

// Each band uses as many layers as its depth says.
pub type Grid { pub readonly layers: List<Layer>, pub readonly depths: [Size; bands] }
  claim is_laid_out(@layers, @depths)

// No two runs of a row overlap or touch, and a band is empty in the layers that it doesn't use.
pub spec fn is_laid_out(layers: [Layer], depths: [Size; bands]) -> Bool {
  (every band in 0..bands { depths[band] <= layers.size }) and every y in 0..side + band_rows {
    runs.are_sound(row(layers, y))
      and runs.are_empty_from(row(layers, y), if y < side { depths[y / band_rows] } else { 0 })
  }
}

// A row's run in each layer.
pub spec fn row(layers: [Layer], y: Int) -> [Run] {
  opaque

  require 0 <= y < side + band_rows
  claim result.size == layers.size
  claim every at in 0..layers.size {
    result[at].left == layers[at].lefts[y] and result[at].right == layers[at].rights[y]
  }

  layers.map(layer => Run { left: layer.lefts[y], right: layer.rights[y] })
}

// A pixel is cardboard if any layer's run has it.
pub spec fn Grid.is_cardboard(self, x: Int, y: Int) -> Bool {
  0 <= x < side and 0 <= y < side and runs.cover(row(@layers, y), x)
}

// There's some cardboard, and none of it would come away from the rest.
pub spec fn Grid.is_one_piece(self) -> Bool {
  opaque

  (any pixel: Pixel { @is_cardboard(pixel.x, pixel.y) }) and every area: Set<(Int, Int)> {
    if @comes_away(area) { @is_all(area, true) or @is_all(area, false) }
  }
}

// No cardboard in this area shares a side with any that's outside it. A corner doesn't hold.
pub spec fn Grid.comes_away(self, area: Set<(Int, Int)>) -> Bool {
  every y in 0..side {
    every x in 0..side {
      if @is_cardboard(x, y) {
        (not @is_cardboard(x + 1, y) or area.has((x + 1, y)) == area.has((x, y)))
          and (not @is_cardboard(x, y + 1) or area.has((x, y + 1)) == area.has((x, y)))
      }
    }
  }
}

// All of the cardboard is inside this area, or all is outside it.
pub spec fn Grid.is_all(self, area: Set<(Int, Int)>, is_inside: Bool) -> Bool {
  every y in 0..side {
    every x in 0..side {
      if @is_cardboard(x, y) { area.has((x, y)) == is_inside }
    }
  }
}

pub fn Grid.new() -> Grid {
  var layers = List<Layer>()
  layers.reserve(10)  // Few creatures need more, so the layers are seldom moved.
  Grid { layers, depths: [0; bands] }
}

// Removes all the cardboard, and keeps the memory.
pub simd fn Grid.clear(edit self) {
  claim every y in 0..side { runs.are_empty_from(row(@layers, y), 0) }

  for band in 0..bands {
    invariant is_laid_out(@layers, @depths), every done in 0..band { @depths[done] == 0 }

    spec before = @layers
    for at in 0..@depths[band] {
      invariant every y in band * band_rows..(band + 1) * band_rows {
        every i in 0..@layers.size {
          row(@layers, y)[i] == if i < at { empty() } else { row(before, y)[i] }
        }
      }

      set_band(edit @layers, at, band, [no_run; band_rows], [no_run; band_rows])
    }

    @depths[band] = 0
  }
}

// Returns whether this pixel is cardboard. There's none outside the grid.
pub fn Grid.has(self, x: Int, y: Int) -> Bool {
  claim result == @is_cardboard(x, y)

  0 <= y < side and @layers_of(y / band_rows).any(layer => layer.lefts[y] <= x < layer.rights[y])
}

// Returns whether the pixels `from..to` of a row are all cardboard.
pub fn Grid.has_span(self, y: Int, from: Int, to: Int) -> Bool {
  require from < to
  claim result == every x in from..to { @is_cardboard(x, y) }

  0 <= y < side and @layer_with(y, from, to) is not none
}

// Runs don't touch, so pixels that are side by side are in the same one.
fn Grid.layer_with(self, y: Coordinate, from: Int, to: Int) -> Size? {
  require from < to
  claim (result is not none) == every x in from..to { @is_cardboard(x, y) }
  claim if result is some(at) {
    at < @layers.size and @layers[at].lefts[y] <= from and to <= @layers[at].rights[y]
  }

  proof one_run_has_span(self, y, from, to)
  @layers_of(y / band_rows).find_where(layer => layer.lefts[y] <= from and to <= layer.rights[y])
}

pub inline fn Grid.layers_of(self, band: Band) -> [Layer] { @layers.first_items(@depths[band]) }

// Sets the pixels `from..to` of a row.
pub simd fn Grid.fill_span(edit self, y: Coordinate, from: Edge, to: Edge) {
  claim every other in 0..side {
    every x in 0..side {
      runs.cover(row(@layers, other), x)
        == (runs.cover(row(old @layers, other), x) or (other == y and from <= x < to))
    }
  }

  if from >= to { return }

  var lefts: BandEdges = [no_run; band_rows], rights: BandEdges = [no_run; band_rows]
  (lefts[y % band_rows], rights[y % band_rows]) = (i16(from), i16(to))
  @fill_band(y / band_rows, lefts, rights)
}

// Removes the pixels `from..to` of a row, which all have to be cardboard.
pub fn Grid.erase_span(edit self, y: Coordinate, from: Edge, to: Edge) {
  require from < to
  claim every other in 0..side {
    every x in 0..side {
      @is_cardboard(x, other)
        == ((old self).is_cardboard(x, other) and not (other == y and from <= x < to))
    }
  }

  at = @layer_with(y, from, to) else panic("only cardboard is erased")
  (left, right) = (@layers[at].lefts[y], @layers[at].rights[y])
  empty_run(edit @layers, y, at)
  @fill_span(y, left, from)
  @fill_span(y, to, right)
}

inline fn empty_run(edit layers: [Layer], y: Coordinate, at: Size) {
  require at < layers.size
  claim every other in 0..side + band_rows {
    other == y or row(layers, other) == row(old layers, other)
  }

  claim row(layers, y) == put_down(row(old layers, y), at, empty())

  (layers[at].lefts[y], layers[at].rights[y]) = (no_run, no_run)
}

// Sets the pixels `from[k]..to[k]` in each row k of a band.
pub inline fn Grid.fill_band(edit self, band: Band, from: BandEdges, to: BandEdges) {
  claim every y in 0..side {
    every x in 0..side {
      runs.cover(row(@layers, y), x)
        == (runs.cover(row(old @layers, y), x)
          or (y / band_rows == band and from[y % band_rows] <= x < to[y % band_rows]))
    }
  }

  var lefts: BandEdges = [no_run; band_rows], rights: BandEdges = [no_run; band_rows]
  for k in 0..band_rows {
    lefts[k] = if from[k] < to[k] { from[k] } else { no_run }
    rights[k] = if from[k] < to[k] { to[k] } else { no_run }
  }

  depth = @depths[band]
  spec top = band * band_rows
  spec fill = Fill { layers: @layers, lefts, rights, depth }

  if depth > 0 {
    merge_runs(edit @layers, band, depth, edit lefts, edit rights)
  }

  spec merged = @layers
  if has_any_run(lefts) {
    if depth == @layers.size { add_layer(edit @layers) }
    set_band(edit @layers, depth, band, lefts, rights)
    @depths[band] += 1
  }

  prove every y in top..top + band_rows { fill.is_done(y, row(@layers, y), @depths[band]) } by {
    filling_ends(fill, y, row(merged, y), lane(lefts, rights, y), row(@layers, y), @depths[band])
  }
}

// Merges a new run into each row of a band, and leaves in `lefts` and `rights` a run that there
// was no room for.
inline fn merge_runs(
  edit layers: [Layer],
  band: Band,
  depth: Size,
  edit lefts: BandEdges,
  edit rights: BandEdges,
) {
  require 0 < depth <= layers.size
  spec top = band * band_rows
  spec fill = Fill { layers: old layers, lefts: old lefts, rights: old rights, depth }
  proved require every y in top..top + band_rows {
    fill.has_reached(0, y, row(layers, y), lane(lefts, rights, y))
  }

  claim only_changes(band, old layers, layers)
  claim every y in top..top + band_rows {
    fill.has_reached(depth, y, row(layers, y), lane(lefts, rights, y))
  }

  // The new run takes in those that it touches, and leaves them empty. The rightmost of the others
  // is carried on to the next layer, so that a row's last layer is empty if any is.
  var last_lefts: BandEdges = [no_run; band_rows], last_rights: BandEdges = [no_run; band_rows]
  for at in 0..depth {
    spec held = Held { layers, at: at - 1, lefts: last_lefts, rights: last_rights }

    invariant every y in top..top + band_rows {
      fill.has_reached(at, y, held.row(y), lane(lefts, rights, y))
    }

    spec (was, was_lefts, was_rights) = (held, lefts, rights)
    var kept_lefts = copy last_lefts, kept_rights = copy last_rights
    take_in(layers[at], band, edit lefts, edit rights, edit last_lefts, edit last_rights)
    if at > 0 {
      put_in_order(edit kept_lefts, edit last_lefts)
      put_in_order(edit kept_rights, edit last_rights)
      set_band(edit layers, at - 1, band, kept_lefts, kept_rights)
    }

    spec next = Held { layers, at, lefts: last_lefts, rights: last_rights }
    prove every y in top..top + band_rows {
      fill.has_reached(at + 1, y, next.row(y), lane(lefts, rights, y))
    } by {
      (now, new) = (was.row(y), lane(was_lefts, was_rights, y))
      filling_steps(fill, at, y, now, new)
      prove next.row(y) == ordered(put_down(now, at, left_over(new, now[at])), at)
    }
  }

  spec passed = Held { layers, at: depth - 1, lefts: last_lefts, rights: last_rights }
  spec (new_lefts, new_rights) = (lefts, rights)
  put_in_order(edit last_lefts, edit lefts)
  put_in_order(edit last_rights, edit rights)
  set_band(edit layers, depth - 1, band, last_lefts, last_rights)
  prove every y in top..top + band_rows {
    fill.has_reached(depth, y, row(layers, y), lane(lefts, rights, y))
  } by {
    (now, new) = (passed.row(y), lane(new_lefts, new_rights, y))
    filling_swaps(fill, y, now, new)
  }
}

// Adds a layer's runs to the new ones that they touch, and leaves the others in `rest`.
inline fn take_in(
  layer: Layer,
  band: Band,
  edit lefts: BandEdges,
  edit rights: BandEdges,
  edit rest_lefts: BandEdges,
  edit rest_rights: BandEdges,
) {
  claim every y in band * band_rows..(band + 1) * band_rows {
    (new, run) =
      (lane(old lefts, old rights, y), Run { left: layer.lefts[y], right: layer.rights[y] })
    lane(lefts, rights, y) == taking_in(new, run)
      and lane(rest_lefts, rest_rights, y) == left_over(new, run)
  }

  top = band * band_rows
  for k in 0..band_rows {
    (left, right) = (layer.lefts[top + k], layer.rights[top + k])
    touches = (left <= rights[k]) & (lefts[k] <= right)
    lefts[k] = if touches { min(lefts[k], left) } else { lefts[k] }
    rights[k] = if touches { max(rights[k], right) } else { rights[k] }
    rest_lefts[k] = if touches { no_run } else { left }
    rest_rights[k] = if touches { no_run } else { right }
  }
}

fn add_layer(edit layers: List<Layer>) {
  claim layers.size == (old layers).size + 1
  claim every y in 0..side + band_rows { row(layers, y) == row(old layers, y) + [empty()] }

  layers.push(Layer { lefts: [no_run; side + band_rows], rights: [no_run; side + band_rows] })
}

// Puts each row's runs in order from left to right, with the empty ones last.
pub simd fn Grid.sort_runs(edit self) {
  claim every y in 0..side + band_rows { runs.are_sorted_from(row(@layers, y), 0) }
  claim every y in 0..side { runs.have_same_pixels(row(@layers, y), row(old @layers, y)) }

  for band in 0..bands { @depths[band] = sort_band(edit @layers, band, @depths[band]) }
}

// Returns how many layers the band still uses.
inline fn sort_band(edit layers: [Layer], band: Band, depth: Size) -> Size {
  require depth <= layers.size
  spec top = band * band_rows
  proved require every y in top..top + band_rows {
    runs.are_sound(row(layers, y)) and runs.are_empty_from(row(layers, y), depth)
  }

  claim result <= depth, only_changes(band, old layers, layers)
  claim every y in top..top + band_rows {
    is_sorting(row(old layers, y), row(layers, y), result, 1)
  }

  var used = depth
  for last in reverse 1..depth {
    invariant used <= depth, only_changes(band, old layers, layers)

    is_used = sort_last(edit layers, band, last)
    if last + 1 == used and not is_used { used = last }
  }

  used
}

// Moves each row's rightmost run so far to layer `last`, and returns whether that layer has any.
inline fn sort_last(edit layers: [Layer], band: Band, last: Size) -> Bool {
  require last < layers.size
  spec top = band * band_rows
  proved require every y in top..top + band_rows { runs.are_sound(row(layers, y)) }
  claim only_changes(band, old layers, layers)
  claim every y in top..top + band_rows {
    has_risen(row(old layers, y), row(layers, y), last)
      and (result or row(layers, y)[last] == empty())
  }

  var lefts = band_at(layers[0].lefts, band), rights = band_at(layers[0].rights, band)

  for at in 0..last {
    spec held = Held { layers, at, lefts, rights }

    invariant every y in top..top + band_rows { has_risen(row(old layers, y), held.row(y), at) }

    spec was = held
    var next_lefts = band_at(layers[at + 1].lefts, band)
    var next_rights = band_at(layers[at + 1].rights, band)
    put_in_order(edit lefts, edit next_lefts)
    put_in_order(edit rights, edit next_rights)
    set_band(edit layers, at, band, lefts, rights)
    (lefts, rights) = (copy next_lefts, copy next_rights)

    spec next = Held { layers, at: at + 1, lefts, rights }
    prove every y in top..top + band_rows {
      has_risen(row(old layers, y), next.row(y), at + 1)
    } by {
      rising_steps(row(old layers, y), was.row(y), at)
      prove next.row(y) == ordered(was.row(y), at + 1)
    }
  }

  set_band(edit layers, last, band, lefts, rights)
  has_any_run(lefts)
}

// Fills the gaps between a row's runs `first..=last`. The other runs stay in their layers.
pub fn Grid.join_runs(edit self, y: Coordinate, first: Size, last: Size) {
  require first < last < @layers.size
  require @layers[first].lefts[y] != no_run, @layers[last].lefts[y] != no_run
  proved require runs.are_in_order(row(@layers, y))
  claim @layers.size == (old @layers).size
  claim every other in 0..side + band_rows {
    other == y or row(@layers, other) == row(old @layers, other)
  }

  claim runs.are_in_order(row(@layers, y))
  claim every x in 0..side {
    if runs.cover(row(old @layers, y), x) { runs.cover(row(@layers, y), x) }
  }

  join_ends(edit @layers, y, first, last)
  proof joining_keeps_pixels(row(old @layers, y), row(@layers, y), first, last)
}

inline fn join_ends(edit layers: [Layer], y: Coordinate, first: Size, last: Size) {
  require first < last < layers.size
  claim every other in 0..side + band_rows {
    other == y or row(layers, other) == row(old layers, other)
  }

  claim is_joined(row(old layers, y), row(layers, y), first, last)

  layers[first].rights[y] = layers[last].rights[y]
  for at in first + 1..last + 1 {
    (layers[at].lefts[y], layers[at].rights[y]) = (no_run, no_run)
  }
}

inline fn band_at(edges: [ShortEdge; side + band_rows], band: Band) -> BandEdges {
  claim every k in 0..band_rows { result[k] == edges[band * band_rows + k] }

  var found: BandEdges = [no_run; band_rows]
  for k in 0..band_rows { found[k] = edges[band * band_rows + k] }
  found
}

inline fn set_band(
  edit layers: [Layer],
  at: Size,
  band: Band,
  lefts: BandEdges,
  rights: BandEdges,
) {
  require at < layers.size
  claim only_changes(band, old layers, layers)
  claim every y in band * band_rows..(band + 1) * band_rows {
    row(layers, y) == put_down(row(old layers, y), at, lane(lefts, rights, y))
  }

  layers[at].set_band(band, lefts, rights)
}

inline fn Layer.set_band(edit self, band: Band, lefts: BandEdges, rights: BandEdges) {
  claim every y in 0..side + band_rows {
    if y / band_rows == band {
      @lefts[y] == lefts[y % band_rows] and @rights[y] == rights[y % band_rows]
    } else {
      @lefts[y] == (old @lefts)[y] and @rights[y] == (old @rights)[y]
    }
  }

  for k in 0..band_rows { @lefts[band * band_rows + k] = lefts[k] }
  for k in 0..band_rows { @rights[band * band_rows + k] = rights[k] }
}

// Runs don't overlap, so their left ends and their right ends can be sorted separately.
inline fn put_in_order(edit first: BandEdges, edit second: BandEdges) {
  claim every k in 0..band_rows {
    first[k] == min((old first)[k], (old second)[k])
      and second[k] == max((old first)[k], (old second)[k])
  }

  for k in 0..band_rows {
    (first[k], second[k]) = (min(first[k], second[k]), max(first[k], second[k]))
  }
}

inline fn has_any_run(lefts: BandEdges) -> Bool {
  claim result or every k in 0..band_rows { lefts[k] == no_run }

  var found: u32 = 0
  for k in 0..band_rows {
    found |= if lefts[k] != no_run { u32(1) << k } else { 0 }
  }

  found != 0
}
