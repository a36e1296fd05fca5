// Writes the little of PDF that templates need. It's one file, and unlike a picture, it prints at
// an exact size. Positions are in millimeters from a page's top left corner.
import vectors { Vec2, vec2 }

pub table Paper | width: F64 | height: F64 {
  a4            | 210.0      | 297.0
  letter        | 215.9      | 279.4
}

const points_per_mm = 72.0 / 25.4

pub table Ink | rgb: Str {
  black       | "0 0 0"
  gray        | "0.55 0.55 0.55"
  red         | "0.85 0.1 0.1"
  wood        | "0.6 0.42 0.2"
}

pub table Font | resource: Str | size: F64 {
  title        | "Bold"        | 7.0
  heading      | "Bold"        | 3.8
  plain        | "Plain"       | 3.3
}

pub type Page { content: Text = "" }

pub fn Page.new() -> Page { Page {} }

// PDF has no exponents, so a float can't be printed in the usual way.
fn pair(point: Vec2<F64>) -> Text { "{point.x.to_fixed(3)} {point.y.to_fixed(3)}" }

// Sets the color and the width of the lines that follow.
pub fn Page.pen(edit self, ink: Ink, width: F64) {
  @content.add("{ink.rgb} RG {width.to_fixed(3)} w\n")
}

pub fn Page.line(edit self, from: Vec2<F64>, to: Vec2<F64>) {
  @content.add("{pair(from)} m {pair(to)} l S\n")
}

// Draws quarters of a circle, clockwise from its rightmost point.
pub fn Page.arc(edit self, center: Vec2<F64>, radius: F64, quarters: Int) {
  handle = 0.552285  // This makes a Bézier curve follow a quarter circle.
  var from = vec2(radius, 0.0)
  @content.add("{pair(center + from)} m ")
  for _ in 0..quarters {
    to = vec2(-from.y, from.x)
    for point in [from + to * handle, to + from * handle, to] {
      @content.add("{pair(center + point)} ")
    }

    @content.add("c ")
    from = to
  }

  @content.add("S\n")
}

pub fn Page.circle(edit self, center: Vec2<F64>, radius: F64) { @arc(center, radius, 4) }

pub fn Page.polygon(edit self, corners: [(Int, Int)]) {
  for at, (x, y) in corners { @content.add("{x} {y} {if at == 0 { "m" } else { "l" }}\n") }
  @content.add("s\n")
}

// `start` is the left end of the text's baseline.
pub fn Page.write(edit self, start: Vec2<F64>, font: Font, text: Str) {
  require text.is_ascii()

  escaped = text.replace(`\`, `\\`).replace("(", `\(`).replace(")", `\)`)
  @content.add("BT /{font.resource} {font.size} Tf 1 0 0 -1 {pair(start)} Tm ({escaped}) Tj ET\n")
}

// Inside `draw`, positions start from `origin`, and each unit is `scale` times as long.
pub fn Page.within(edit self, origin: Vec2<F64>, scale: F64, draw: fn(edit Page)) {
  @content.add("q {scale.to_fixed(7)} 0 0 {scale.to_fixed(7)} {pair(origin)} cm\n")
  draw(edit self)
  @content.add("Q\n")
}

// A PDF's index has ten digits for a position in the file.
const max_offset = 9_999_999_999

pub type TooLarge {}

pub TooLarge is Shown {
  fn text(self) -> LogLine { "a PDF can't be larger than 10 GB" }
}

// Where each object starts in the file. Objects are numbered from 1, in the order they're written.
type Index { offsets: List<Int> = [], end: Int }

fn Index.object(edit self, body: Str) -> Text {
  if @end > max_offset { fail TooLarge {} }
  @offsets.push(@end)
  text = "{@offsets.size} 0 obj\n{body}\nendobj\n"
  @end += text.size
  text
}

fn Index.trailer(self) -> Text {
  var text = "xref\n0 {@offsets.size + 1}\n0000000000 65535 f \n"
  for offset in @offsets { text.add("{offset.zero_pad(10)} 00000 n \n") }
  text + "trailer\n<< /Size {@offsets.size + 1} /Root 1 0 R >>\nstartxref\n{@end}\n%%EOF\n"
}

// Passes the file to `add` in pieces, and holds only one page at a time.
pub fn write<E>(paper: Paper, page_count: Size, draw: fn(Int) -> Page, add: fn([u8]) fails E) {
  header = "%PDF-1.6\n"
  add(header)
  var index = Index { end: header.size }

  // Objects 1 to 4 are the catalog, the list of pages and two fonts. Then each page takes two.
  size = vec2(paper.width, paper.height) * points_per_mm
  kids = List.filled_by(page_count, number => "{5 + 2 * number} 0 R").join("\n")
  add(
    index.object("<< /Type /Catalog /Pages 2 0 R /ViewerPreferences << /PrintScaling /None >> >>")
  )
  add(
    index.object(
      "<< /Type /Pages /MediaBox [0 0 {pair(size)}] /Count {page_count} /Kids [{kids}] >>"
    )
  )
  for name in ["Helvetica", "Helvetica-Bold"] {
    add(index.object("<< /Type /Font /Subtype /Type1 /BaseFont /{name} >>"))
  }

  fonts = "/Resources << /Font << /Plain 3 0 R /Bold 4 0 R >> >>"
  scale = points_per_mm.to_fixed(7)
  setup = "{scale} 0 0 -{scale} 0 {size.y.to_fixed(3)} cm 1 J 1 j\n"
  for number in 0..page_count {
    content = setup + draw(number).content
    add(index.object("<< /Type /Page /Parent 2 0 R {fonts} /Contents {6 + 2 * number} 0 R >>"))
    add(index.object("<< /Length {content.size} >>\nstream\n{content}\nendstream"))
  }

  add(index.trailer())
}
