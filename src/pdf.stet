// Writes the little of PDF that templates need. It's one file, and unlike a picture, it prints at
// an exact size. Positions are in millimeters from a page's top left corner.
import math { tau }
import vectors { Vec2, vec2 }
import ./grid { Edge }
import ./numerals { add_decimal, digit_count }
import ./outline { Outline, x_of, y_of }

pub table Paper | width: F64 | height: F64 {
  a4            | 210.0      | 297.0
  letter        | 215.9      | 279.4
}

const points_per_mm = 72.0 / 25.4

pub table Ink | rgb: Str {
  black       | "0 0 0"
  gray        | "0.55 0.55 0.55"
  red         | "0.85 0.1 0.1"
  wood        | "0.6 0.42 0.2"
}

pub table Font | resource_and_size: Str {
  title        | "Bold 7"
  heading      | "Bold 3.8"
  plain        | "Plain 3.3"
  small        | "Plain 2.8"
}

// Outlines are nearly all of a page, so they only become text on their way to the file.
pub type Page { content: List<u8>, polygons: List<Polygon> = [] }

// A closed line through every `stride`th corner of an outline. It belongs at `at` in the content.
data Polygon { at: Size, outline: Frozen<Outline>, stride: Stride }
pub type Stride = Size where it >= 1

pub fn Page.new() -> Page {
  var content = List<u8>()
  content.reserve(32 * 1024)
  Page { content }
}

fn Page.point(edit self, point: Vec2<F64>) {
  add_decimal(edit @content, point.x)
  add_decimal(edit @content, point.y)
}

// Sets the color and the width of the lines that follow.
pub fn Page.pen(edit self, ink: Ink, width: F64) {
  @content.extend(ink.rgb)
  @content.extend(" RG ")
  add_decimal(edit @content, width)
  @content.extend("w\n")
}

pub fn Page.line(edit self, from: Vec2<F64>, to: Vec2<F64>) {
  @point(from)
  @content.extend("m ")
  @point(to)
  @content.extend("l S\n")
}

// Draws quarters of a circle, clockwise from its rightmost point.
pub fn Page.arc(edit self, center: Vec2<F64>, radius: F64, quarters: Int) {
  handle = 0.552285  // This makes a Bézier curve follow a quarter circle.
  var from = vec2(radius, 0.0)
  @point(center + from)
  @content.extend("m ")
  for _ in 0..quarters {
    to = vec2(-from.y, from.x)
    for point in [from + to * handle, to + from * handle, to] { @point(center + point) }
    @content.extend("c ")
    from = to
  }

  @content.extend("S\n")
}

pub fn Page.circle(edit self, center: Vec2<F64>, radius: F64) { @arc(center, radius, 4) }

// Draws a circle as eight dashes.
pub fn Page.dashed_circle(edit self, center: Vec2<F64>, radius: F64) {
  @content.extend("q [ ")
  add_decimal(edit @content, tau * radius / 16.0)
  @content.extend("] 0 d\n")
  @circle(center, radius)
  @content.extend("Q\n")
}

// Draws a closed line through every `stride`th corner.
pub fn Page.polygon(edit self, outline: Frozen<Outline>, stride: Stride) {
  (x, y) = outline.corner(0)
  @content.extend("{x} {y} m\n")
  @polygons.push(Polygon { at: @content.size, outline, stride })
  @content.extend("s\n")
}

// `start` is the left end of the text's baseline.
pub fn Page.write(edit self, start: Vec2<F64>, font: Font, text: Str) {
  require text.is_ascii()

  @content.extend("BT /{font.resource_and_size} Tf 1 0 0 -1 ")
  @point(start)
  @content.extend("Tm (")
  for byte in text.bytes {
    if byte is '\\' | '(' | ')' { @content.push('\\') }
    @content.push(byte)
  }

  @content.extend(") Tj ET\n")
}

// Inside `draw`, positions start from `origin`, and each unit is `scale` times as long.
pub fn Page.within(edit self, origin: Vec2<F64>, scale: F64, draw: fn(edit Page)) {
  factor = scale.to_fixed(7)
  @content.extend("q {factor} 0 0 {factor} ")
  @point(origin)
  @content.extend("cm\n")
  draw(edit self)
  @content.extend("Q\n")
}

// Returns how many bytes `File.add_polygon` adds: a line for each corner but the first.
simd fn Polygon.size(self) -> Int {
  var size = 0
  if @stride > 1 {
    for index in @stride..@outline.corner_count() by @stride {
      size += line_size(@outline.corner(index))
    }

    return size
  }

  // Each step's x and y are in two corners. A short batch can be summed in narrow lanes.
  for batch in @outline.steps.chunks(1024) {
    var digits: i32 = 0
    for step in batch {
      digits += digit_count(i32(x_of(step))) + digit_count(i32(y_of(step)))
    }

    size += 2 * (Int(digits) + batch.size * "  l\n".size)
  }

  size - line_size(@outline.corner(0))
}

inline fn line_size(corner: (Edge, Edge)) -> Int {
  numerals.spaced(corner.0).size() + numerals.ending_line(corner.1).size()
}

// A PDF's index has ten digits for a position in the file.
const max_offset = 9_999_999_999

pub type TooLarge {}

pub TooLarge is Shown {
  fn text(self) -> LogLine { "a PDF can't be larger than 10 GB" }
}

// The file is passed on in pieces of this size. Small ones touch little memory, and the system
// takes them fastest if they're whole pages.
const piece_size = 32 * 1024

// `offsets` has where each object starts. Objects are numbered from 1, in the order they're
// written. The buffer has room for a step's two lines to overflow a piece.
type File {
  offsets: List<Int> = [],
  passed_on: Int = 0,
  buffer: [u8; piece_size + 32] = [0; piece_size + 32],
  buffered: Size where it < piece_size = 0,
}

fn File.size(self) -> Int { @passed_on + @buffered }

// Takes note that the buffer is filled up to `end`, and passes on a piece if it has one.
inline fn File.filled_to<E>(edit self, end: Size, add: fn([u8]) fails E) {
  require end <= piece_size + 32

  if end < piece_size {
    @buffered = end
  } else {
    add(@buffer[..piece_size])
    @buffer.copy_items(piece_size, 0, 32)
    (@passed_on, @buffered) = (@passed_on + piece_size, end - piece_size)
  }
}

fn File.add<E>(edit self, bytes: [u8], add: fn([u8]) fails E) {
  var rest = bytes
  while not rest.is_empty() {
    part = rest.first_items(piece_size - @buffered)
    @buffer[@buffered..@buffered + part.size].copy_from(part)
    @filled_to(@buffered + part.size, add)
    rest = rest[part.size..]
  }
}

fn File.add_polygon<E>(edit self, polygon: Polygon, add: fn([u8]) fails E) {
  Polygon { outline, stride, .. } = polygon
  if stride > 1 {
    for index in stride..outline.corner_count() by stride { @add_line(outline.corner(index), add) }
    return
  }

  @add_line(outline.corner(1), add)
  steps = outline.steps[..]
  var next = 1
  while next < steps.size {
    var end: Size = @buffered, x = numerals.spaced(x_of(steps[next - 1]))
    while next < steps.size and end < piece_size {
      y = numerals.ending_line(y_of(steps[next]))
      end = y.store(edit @buffer, x.store(edit @buffer, end))
      x = numerals.spaced(x_of(steps[next]))
      end = y.store(edit @buffer, x.store(edit @buffer, end))
      next += 1
    }

    @filled_to(end, add)
  }
}

inline fn File.add_line<E>(edit self, corner: (Edge, Edge), add: fn([u8]) fails E) {
  end = numerals.spaced(corner.0).store(edit @buffer, @buffered)
  @filled_to(numerals.ending_line(corner.1).store(edit @buffer, end), add)
}

fn File.start_object<E>(edit self, add: fn([u8]) fails E) {
  if @size() > max_offset { fail TooLarge {} }
  @offsets.push(@size())
  @add("{@offsets.size} 0 obj\n", add)
}

fn File.add_object<E>(edit self, body: Str, add: fn([u8]) fails E) {
  @start_object(add)
  @add(body, add)
  @add("\nendobj\n", add)
}

fn File.add_page_content<E>(edit self, setup: Str, page: Page, add: fn([u8]) fails E) {
  @start_object(add)
  length = setup.size + page.content.size + page.polygons.sum(Polygon.size)
  @add("<< /Length {length} >>\nstream\n{setup}", add)
  var from = 0
  for polygon in page.polygons {
    @add(page.content[from..polygon.at], add)
    @add_polygon(polygon, add)
    from = polygon.at
  }

  @add(page.content[from..], add)
  @add("\nendstream\nendobj\n", add)
}

fn File.finish<E>(edit self, add: fn([u8]) fails E) {
  (start, count) = (@size(), @offsets.size + 1)
  @add("xref\n0 {count}\n0000000000 65535 f \n", add)
  for at in 0..@offsets.size { @add("{@offsets[at].zero_pad(10)} 00000 n \n", add) }
  @add("trailer\n<< /Size {count} /Root 1 0 R >>\nstartxref\n{start}\n%%EOF\n", add)
  add(@buffer[..@buffered])
}

// Passes the file to `add` in pieces, and holds only one page at a time.
pub fn write<E>(paper: Paper, page_count: Size, draw: fn(Int) -> Page, add: fn([u8]) fails E) {
  var file = File {}
  file.add("%PDF-1.7\n", add)

  // Objects 1 to 4 are the catalog, the list of pages and two fonts. Then each page takes two.
  width = (paper.width * points_per_mm).to_fixed(3)
  height = (paper.height * points_per_mm).to_fixed(3)
  kids = List.filled_by(page_count, number => "{5 + 2 * number} 0 R").join("\n")
  preferences = "/ViewerPreferences << /PrintScaling /None /Duplex /Simplex >>"
  file.add_object("<< /Type /Catalog /Pages 2 0 R {preferences} >>", add)
  box = "/MediaBox [0 0 {width} {height}]"
  file.add_object("<< /Type /Pages {box} /Count {page_count} /Kids [{kids}] >>", add)
  for name in ["Helvetica", "Helvetica-Bold"] {
    file.add_object("<< /Type /Font /Subtype /Type1 /BaseFont /{name} >>", add)
  }

  fonts = "/Resources << /Font << /Plain 3 0 R /Bold 4 0 R >> >>"
  scale = points_per_mm.to_fixed(7)
  setup = "{scale} 0 0 -{scale} 0 {height} cm 1 J 1 j\n"
  for number in 0..page_count {
    file.add_object("<< /Type /Page /Parent 2 0 R {fonts} /Contents {6 + 2 * number} 0 R >>", add)
    file.add_page_content(setup, draw(number), add)
  }

  file.finish(add)
}
