// Slow and obvious ways to draw, cut, punch and search, a pixel at a time. Tests compare the fast
// code with these, so they have to stay separate from it.
import ./eyes { Eye }
import ./grid { Coordinate, Edge, Grid, Layer, Pixel, band_rows, no_run, side }
import ./hole { rim_radius }
import ./sketch { Disc, Point, Sketch }

const row_bytes = side / 8

// There's one bit for each pixel, row after row. A byte's lowest bit is its leftmost pixel.
pub type Bitmap { pub readonly bytes: List<u8> } where bytes.size == side * row_bytes

pub fn Bitmap.new() -> Bitmap { Bitmap { bytes: List.filled(side * row_bytes, u8(0)) } }

// Returns whether this pixel is cardboard. There's none outside the grid.
pub fn Bitmap.has(self, x: Int, y: Int) -> Bool {
  0 <= x < side and 0 <= y < side and ((@bytes[y * row_bytes + x / 8] >> (x % 8)) & 1) == 1
}

// Returns the leftmost cardboard pixel of the highest row that has any.
pub fn Bitmap.first_pixel(self) -> Pixel? {
  at = try @bytes.find_where(byte => byte != 0)
  Pixel { x: at % row_bytes * 8 + @bytes[at].trailing_zeros(), y: at / row_bytes }
}

// Returns whether there's cardboard here wherever `other` has some.
pub fn Bitmap.covers(self, other: Bitmap) -> Bool {
  var missing: u8 = 0
  for at, byte in @bytes { missing |= other.bytes[at] & ~byte }
  missing == 0
}

// Makes each set pixel invert all of those below it, which turns the top and bottom edges of a
// shape into the whole shape.
pub fn Bitmap.fill_between_edges(edit self) {
  for at in row_bytes..@bytes.size { @bytes[at] ^= @bytes[at - row_bytes] }
}

// Sets the pixels `from..to` of a row.
pub fn Bitmap.fill_span(edit self, y: Coordinate, from: Edge, to: Edge) {
  @change_span(y, from, to, (byte, mask) => byte | mask)
}

// Inverts the pixels `from..to` of a row.
pub fn Bitmap.flip_span(edit self, y: Coordinate, from: Edge, to: Edge) {
  @change_span(y, from, to, (byte, mask) => byte ^ mask)
}

// Passes `change` each byte that the span touches, with a mask of its bits that are in the span.
inline fn Bitmap.change_span(
  edit self,
  y: Coordinate,
  from: Edge,
  to: Edge,
  change: fn(u8, u8) -> u8,
) {
  if from >= to { return }

  first = y * row_bytes + from / 8
  last = y * row_bytes + (to - 1) / 8
  first_mask = u8(0xff) <<% (from % 8)
  last_mask = u8(0xff) >> (7 - (to - 1) % 8)
  if first == last {
    @bytes[first] = change(@bytes[first], first_mask & last_mask)
    return
  }

  @bytes[first] = change(@bytes[first], first_mask)
  for at in first + 1..last { @bytes[at] = change(@bytes[at], 0xff) }
  @bytes[last] = change(@bytes[last], last_mask)
}

// Tests the grid's layout, without the words that its claim uses.
fn is_sound(pixels: Grid) -> Bool {
  pixels.depths.all(depth => depth <= pixels.layers.size) and every y in 0..side + band_rows {
    has_sound_runs(pixels.layers, if y < side { pixels.depths[y / band_rows] } else { 0 }, y)
  }
}

fn has_sound_runs(layers: [Layer], depth: Size, y: Size) -> Bool {
  require y < side + band_rows

  for at, layer in layers {
    (left, right) = (layer.lefts[y], layer.rights[y])
    if left == no_run and right == no_run { continue }
    if at >= depth or left >= right { return false }
    for other in layers[..at] {
      if other.lefts[y] != no_run and other.lefts[y] <= right and left <= other.rights[y] {
        return false
      }
    }
  }

  true
}

pub fn Bitmap.of(pixels: Grid) -> Bitmap {
  expect is_sound(pixels)
  var bitmap = Bitmap.new()
  for y in 0..side {
    for layer in pixels.layers_of(y / band_rows) {
      bitmap.fill_span(y, layer.lefts[y], layer.rights[y])
    }
  }

  bitmap
}

// Sets each pixel whose center the brush passes over. The sketch has to be fitted to the grid.
pub fn draw(drawing: Sketch) -> Bitmap {
  var pixels = Bitmap.new()
  for stroke in drawing.strokes {
    for at, disc in stroke {
      draw_disc(edit pixels, disc)
      if at > 0 { draw_link(edit pixels, stroke[at - 1], disc) }
    }
  }

  pixels
}

fn nearest_edge(position: F64) -> grid.Edge {
  position.round().to_int(0, grid.side) else panic("a fitted sketch stays on the grid")
}

fn draw_disc(edit pixels: Bitmap, disc: Disc) {
  Disc { center, radius } = disc
  for y in nearest_edge(center.y - radius)..nearest_edge(center.y + radius) {
    down = F64(y) + 0.5 - center.y
    half = max(radius * radius - down * down, 0.0).sqrt()  // Rounding may go just below 0.
    pixels.fill_span(y, nearest_edge(center.x - half), nearest_edge(center.x + half))
  }
}

// Fills the space between the two lines that touch both discs.
fn draw_link(edit pixels: Bitmap, from: Disc, to: Disc) {
  distance = (to.center - from.center).length()
  if distance <= (from.radius - to.radius).abs() { return }  // One disc holds the other.

  along = (to.center - from.center) * (1.0 / distance)
  taper = (from.radius - to.radius) / distance
  across = along.perpendicular() * (1.0 - taper * taper).sqrt()
  left = along * taper + across
  right = along * taper - across
  draw_convex(edit pixels, [
    from.center + left * from.radius,
    to.center + left * to.radius,
    to.center + right * to.radius,
    from.center + right * from.radius,
  ])
}

fn draw_convex(edit pixels: Bitmap, corners: [Point; 4]) {
  var top = corners[0].y, bottom = top
  for corner in corners { (top, bottom) = (min(top, corner.y), max(bottom, corner.y)) }

  for y in nearest_edge(top)..nearest_edge(bottom) {
    level = F64(y) + 0.5
    var left = F64.infinity(), right = -left
    for at, from in corners {
      to = corners[(at + 1) % 4]
      if (from.y < level) != (to.y < level) {
        x = from.x + (to.x - from.x) * (level - from.y) / (to.y - from.y)
        (left, right) = (min(left, x), max(right, x))
      }
    }

    if left < right { pixels.fill_span(y, nearest_edge(left), nearest_edge(right)) }
  }
}

pub data Piece { corners: List<(Int, Int)>, silhouette: Bitmap }

// Returns what one cut around the drawing gives. Any gap that the drawing encloses, as between
// crossed legs, stays cardboard. Returns none if the drawing is empty, or if the cut would leave
// some of it behind. Pixels that only meet at a corner don't hold together.
pub fn cut_around(drawing: Bitmap) -> Piece? {
  corners = follow_edge(drawing, try drawing.first_pixel())
  silhouette = inside(corners)
  if not silhouette.covers(drawing) { return none }
  Piece { corners, silhouette }
}

// Walks from the top left corner of the first pixel, with cardboard on the right hand, and back.
fn follow_edge(drawing: Bitmap, first: Pixel) -> List<(Int, Int)> {
  var corners: List<(Int, Int)> = [(first.x, first.y)]
  var x: Int = first.x, y: Int = first.y, dx = 1, dy = 0
  loop {
    (x, y) = (x + dx, y + dy)
    if x == first.x and y == first.y { return corners }

    ahead_right = drawing.has(x + (dx - dy - 1) / 2, y + (dy + dx - 1) / 2)
    ahead_left = drawing.has(x + (dx + dy - 1) / 2, y + (dy - dx - 1) / 2)
    if ahead_right and not ahead_left { continue }

    corners.push((x, y))
    (dx, dy) = if ahead_right { (dy, -dx) } else { (-dy, dx) }
  }
}

// Returns the pixels that an outline's corners enclose.
pub fn inside(corners: [(Int, Int)]) -> Bitmap {
  var pixels = Bitmap.new()
  for at in 0..corners.size by 2 {
    ((from, y), (to, _)) = (corners[at], corners[at + 1])
    if y < grid.side { pixels.flip_span(y, min(from, to), max(from, to)) }
  }

  pixels.fill_between_edges()
  pixels
}

// Erases all that can be reached from one pixel by steps up, down, left and right, and sees whether
// anything is left.
pub fn is_connected(take pixels: Bitmap) -> Bool {
  first = pixels.first_pixel() else return false
  var waiting = Deque<(Int, Int)>()
  waiting.push_back((first.x, first.y))
  while waiting.pop_front() is some((x, y)) {
    if not pixels.has(x, y) { continue }
    pixels.flip_span(y, x, x + 1)
    for next in [(x - 1, y), (x + 1, y), (x, y - 1), (x, y + 1)] { waiting.push_back(next) }
  }

  pixels.first_pixel() is none
}

// Punches eyes pixel by pixel, or returns none if there's any waste within 1.05 mm of one.
pub fn punch_out(punched: [Eye], take pixels: Bitmap) -> Bitmap? {
  for Eye { center, punch } in punched {
    for y in center.y - 100..center.y + 100 {
      for x in center.x - 100..center.x + 100 {
        distance = F64(x - center.x).hypot(F64(y - center.y)) / grid.pixels_per_mm
        beyond_punch = distance - F64(punch) / 2.0
        if beyond_punch <= 1.05 and not pixels.has(x, y) { return none }
        if beyond_punch <= 0.0 { pixels.flip_span(y, x, x + 1) }
      }
    }
  }

  pixels
}

// Returns the first row, down to `lowest`, where a hole in column `x` would have a full rim.
pub fn highest_rim(cardboard: Bitmap, x: Coordinate, lowest: Int) -> Coordinate? {
  if lowest < rim_radius { return none }
  gaps = List.filled_by(lowest + rim_radius + 1, y => nearest_gap(cardboard, x, y))
  for y in rim_radius..=lowest {
    if every row in y - rim_radius..=y + rim_radius { is_beyond_rim(gaps[row], row - y) } {
      return y
    }
  }

  none
}

fn is_beyond_rim(across: Size, down: Int) -> Bool {
  across * across + down * down > rim_radius * rim_radius
}

fn nearest_gap(cardboard: Bitmap, x: Coordinate, y: Int) -> Int {
  for distance in 0..=rim_radius {
    if not cardboard.has(x - distance, y) or not cardboard.has(x + distance, y) { return distance }
  }

  rim_radius + 1
}
