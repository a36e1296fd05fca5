// The square of pixels that a creature is drawn on. A pixel that's set is cardboard. x counts from
// the left, and y from the top.

pub const side = 2048

// A pixel is an eighth of a printer's point, so the grid is about 90 mm square.
pub const pixels_per_inch = 576
pub const pixels_per_mm = F64(pixels_per_inch) / 25.4

// The number of a column or a row of pixels.
pub type Coordinate = Int where 0 <= it < side

// A line between pixels. Pixel n lies between edges n and n + 1.
pub type Edge = Int where 0 <= it <= side

// Vector code works on a band of rows at a time, with a lane for each row.
pub const band_rows = 32
pub const bands = side / band_rows
pub type Band = Int where 0 <= it < bands
pub type ShortEdge = i16 where 0 <= it <= side
pub type BandEdges = [ShortEdge; band_rows]

pub data Pixel { x: Coordinate, y: Coordinate }

// A row is kept as its runs of cardboard, which never overlap or touch. A layer holds one run of
// each row, the pixels `lefts[y]..rights[y]`. It also has an empty band below the grid.
pub data Layer { lefts: [ShortEdge; side + band_rows], rights: [ShortEdge; side + band_rows] }

// Both ends of an empty run are here, so that it sorts last.
pub const no_run: ShortEdge = side

// Each band uses as many layers as its depth says, and is empty in the rest.
pub type Grid { pub readonly layers: List<Layer>, pub readonly depths: [Size; bands] }

// Returns whether the grid is laid out as described above, as every method leaves it. Only claims
// and tests need to ask.
pub fn Grid.is_sound(self) -> Bool {
  @depths.all(depth => depth <= @layers.size) and every y in 0..side + band_rows {
    has_sound_runs(@layers, if y < side { @depths[y / band_rows] } else { 0 }, y)
  }
}

fn has_sound_runs(layers: [Layer], depth: Size, y: Size) -> Bool {
  require y < side + band_rows

  for at, layer in layers {
    (left, right) = (layer.lefts[y], layer.rights[y])
    if left == no_run and right == no_run { continue }
    if at >= depth or left >= right { return false }
    for other in layers[..at] {
      if other.lefts[y] != no_run and other.lefts[y] <= right and left <= other.rights[y] {
        return false
      }
    }
  }

  true
}

pub fn Grid.new() -> Grid {
  var layers = List<Layer>()
  layers.reserve(10)  // Few creatures need more, so the layers are seldom moved.
  Grid { layers, depths: [0; bands] }
}

// Removes all the cardboard, and keeps the memory.
pub simd fn Grid.clear(edit self) {
  for band in 0..bands {
    for edit layer in @layers[..@depths[band]] {
      layer.set_band(band, [no_run; band_rows], [no_run; band_rows])
    }

    @depths[band] = 0
  }
}

// Returns whether this pixel is cardboard. There's none outside the grid.
pub fn Grid.has(self, x: Int, y: Int) -> Bool {
  0 <= y < side and @layers_of(y / band_rows).any(layer => layer.lefts[y] <= x < layer.rights[y])
}

pub inline fn Grid.layers_of(self, band: Band) -> [Layer] { @layers.first_items(@depths[band]) }

// Sets the pixels `from..to` of a row.
pub simd fn Grid.fill_span(edit self, y: Coordinate, from: Edge, to: Edge) {
  if from >= to { return }

  var lefts: BandEdges = [no_run; band_rows], rights: BandEdges = [no_run; band_rows]
  (lefts[y % band_rows], rights[y % band_rows]) = (i16(from), i16(to))
  @fill_band(y / band_rows, lefts, rights)
}

// Sets the pixels `from[k]..to[k]` in each row k of a band.
pub inline fn Grid.fill_band(edit self, band: Band, from: BandEdges, to: BandEdges) {
  top = band * band_rows
  var lefts: BandEdges = [no_run; band_rows], rights: BandEdges = [no_run; band_rows]
  for k in 0..band_rows {
    lefts[k] = if from[k] < to[k] { from[k] } else { no_run }
    rights[k] = if from[k] < to[k] { to[k] } else { no_run }
  }

  // The new run takes in those that it touches, and leaves them empty. The rightmost of the others
  // is carried on to the next layer, so that a row's last layer is empty if any is.
  depth = @depths[band]
  var last_lefts: BandEdges = [no_run; band_rows], last_rights: BandEdges = [no_run; band_rows]
  for at in 0..depth {
    var kept_lefts = copy last_lefts, kept_rights = copy last_rights
    for k in 0..band_rows {
      (left, right) = (@layers[at].lefts[top + k], @layers[at].rights[top + k])
      touches = (left <= rights[k]) & (lefts[k] <= right)
      lefts[k] = if touches { min(lefts[k], left) } else { lefts[k] }
      rights[k] = if touches { max(rights[k], right) } else { rights[k] }
      last_lefts[k] = if touches { no_run } else { left }
      last_rights[k] = if touches { no_run } else { right }
    }

    if at > 0 {
      put_in_order(edit kept_lefts, edit last_lefts)
      put_in_order(edit kept_rights, edit last_rights)
      @layers[at - 1].set_band(band, kept_lefts, kept_rights)
    }
  }

  if depth > 0 {
    put_in_order(edit last_lefts, edit lefts)
    put_in_order(edit last_rights, edit rights)
    @layers[depth - 1].set_band(band, last_lefts, last_rights)
  }

  if has_any_run(lefts) {
    if depth == @layers.size { @add_layer() }
    @layers[depth].set_band(band, lefts, rights)
    @depths[band] += 1
  }
}

fn Grid.add_layer(edit self) {
  @layers.push(Layer { lefts: [no_run; side + band_rows], rights: [no_run; side + band_rows] })
}

// Puts each row's runs in order from left to right, with the empty ones last.
pub simd fn Grid.sort_runs(edit self) {
  for band in 0..bands {
    top = band * band_rows
    for last in reverse 1..@depths[band] {
      var lefts = band_at(@layers[0].lefts, top), rights = band_at(@layers[0].rights, top)
      for at in 0..last {
        var next_lefts = band_at(@layers[at + 1].lefts, top)
        var next_rights = band_at(@layers[at + 1].rights, top)
        put_in_order(edit lefts, edit next_lefts)
        put_in_order(edit rights, edit next_rights)
        @layers[at].set_band(band, lefts, rights)
        (lefts, rights) = (copy next_lefts, copy next_rights)
      }

      @layers[last].set_band(band, lefts, rights)
      if last + 1 == @depths[band] and not has_any_run(lefts) { @depths[band] = last }
    }
  }
}

// Fills the gaps between a sorted row's runs `first..=last`. The other runs stay in their layers.
pub fn Grid.join_runs(edit self, y: Coordinate, first: Size, last: Size) {
  @layers[first].rights[y] = @layers[last].rights[y]
  for edit layer in @layers[first + 1..last + 1] {
    (layer.lefts[y], layer.rights[y]) = (no_run, no_run)
  }
}

inline fn band_at(edges: [ShortEdge; side + band_rows], top: Coordinate) -> BandEdges {
  var band: BandEdges = [no_run; band_rows]
  for k in 0..band_rows { band[k] = edges[top + k] }
  band
}

inline fn Layer.set_band(edit self, band: Band, lefts: BandEdges, rights: BandEdges) {
  for k in 0..band_rows { @lefts[band * band_rows + k] = lefts[k] }
  for k in 0..band_rows { @rights[band * band_rows + k] = rights[k] }
}

// Runs don't overlap, so their left ends and their right ends can be sorted separately.
inline fn put_in_order(edit first: BandEdges, edit second: BandEdges) {
  for k in 0..band_rows {
    (first[k], second[k]) = (min(first[k], second[k]), max(first[k], second[k]))
  }
}

inline fn has_any_run(lefts: BandEdges) -> Bool {
  var found: u32 = 0
  for k in 0..band_rows {
    found |= if lefts[k] != no_run { u32(1) << k } else { 0 }
  }

  found != 0
}
