// The square of pixels that a creature is drawn on. A pixel that's set is cardboard. x counts from
// the left, and y from the top.

pub const side = 2048
pub const row_bytes = side / 8

// A pixel is an eighth of a printer's point, so the grid is about 90 mm square.
pub const pixels_per_inch = 576
pub const pixels_per_mm = F64(pixels_per_inch) / 25.4

// The number of a column or a row of pixels.
pub type Coordinate = Int where 0 <= it < side

// A line between pixels. Pixel n lies between edges n and n + 1.
pub type Edge = Int where 0 <= it <= side

// Vector code works on a band of rows at a time, with a lane for each row.
pub const band_rows = 32
pub type Band = Int where 0 <= it < side / band_rows
pub type ShortEdge = i16 where 0 <= it <= side
pub type BandEdges = [ShortEdge; band_rows]

pub data Pixel { x: Coordinate, y: Coordinate }

// There's one bit for each pixel, row after row. A byte's lowest bit is its leftmost pixel.
pub type Grid { pub readonly bytes: List<u8> } where bytes.size == side * row_bytes

pub fn Grid.new() -> Grid { Grid { bytes: List.filled(side * row_bytes, u8(0)) } }

// Returns whether this pixel is cardboard. There's none outside the grid.
pub fn Grid.has(self, x: Int, y: Int) -> Bool {
  0 <= x < side and 0 <= y < side and ((@bytes[y * row_bytes + x / 8] >> (x % 8)) & 1) == 1
}

// Returns the leftmost cardboard pixel of the highest row that has any.
pub fn Grid.first_pixel(self) -> Pixel? {
  at = try @bytes.find_where(byte => byte != 0)
  Pixel { x: at % row_bytes * 8 + @bytes[at].trailing_zeros(), y: at / row_bytes }
}

// Returns whether there's cardboard here wherever `other` has some.
pub simd fn Grid.covers(self, other: Grid) -> Bool {
  var missing: u8 = 0
  for at, byte in @bytes { missing |= other.bytes[at] & ~byte }
  missing == 0
}

// Makes each set pixel invert all of those below it, which turns the top and bottom edges of a
// shape into the whole shape.
pub simd fn Grid.fill_between_edges(edit self) {
  for at in row_bytes..@bytes.size { @bytes[at] ^= @bytes[at - row_bytes] }
}

// Sets the pixels `from..to` of a row.
pub fn Grid.fill_span(edit self, y: Coordinate, from: Edge, to: Edge) {
  @change_span(y, from, to, (byte, mask) => byte | mask)
}

// Sets the pixels `lefts[k]..rights[k]` in each row k of a band.
pub fn Grid.fill_band(edit self, band: Band, lefts: BandEdges, rights: BandEdges) {
  for k in 0..band_rows { @fill_span(band * band_rows + k, lefts[k], rights[k]) }
}

// Inverts the pixels `from..to` of a row.
pub fn Grid.flip_span(edit self, y: Coordinate, from: Edge, to: Edge) {
  @change_span(y, from, to, (byte, mask) => byte ^ mask)
}

// Passes `change` each byte that the span touches, with a mask of its bits that are in the span.
inline fn Grid.change_span(
  edit self,
  y: Coordinate,
  from: Edge,
  to: Edge,
  change: fn(u8, u8) -> u8,
) {
  if from >= to { return }

  first = y * row_bytes + from / 8
  last = y * row_bytes + (to - 1) / 8
  first_mask = u8(0xff) <<% (from % 8)
  last_mask = u8(0xff) >> (7 - (to - 1) % 8)
  if first == last {
    @bytes[first] = change(@bytes[first], first_mask & last_mask)
    return
  }

  @bytes[first] = change(@bytes[first], first_mask)
  for at in first + 1..last { @bytes[at] = change(@bytes[at], 0xff) }
  @bytes[last] = change(@bytes[last], last_mask)
}
