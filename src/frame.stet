// The margins, the header and the footer that the pages share. They fit both A4, which is the
// narrower paper, and Letter, which is the shorter. Lengths are in millimeters.
import vectors { vec2 }
import ./pdf { Page }

pub const margin = 12.0
pub const width = pdf.Paper.a4.width - 2.0 * margin

// Every page leaves what's below this to the footer, which ends 10 mm above Letter paper's edge.
pub const footer_top = 266.0

// Starts a page that has to be printed at actual size, with a bar that shows whether it was.
pub fn draw_header(edit page: Page, advice: Str) {
  (left, right) = (vec2(margin, 16.5), vec2(margin + 100.0, 16.5))
  page.pen(:black, 0.2)
  page.line(left, right)
  for end in [left, right] { page.line(end - vec2(0.0, 1.0), end + vec2(0.0, 1.0)) }
  page.write(right + vec2(2.0, 1.2), :plain, "This bar is 100 mm long at actual size.")
  page.write(vec2(margin, 13.2), :plain, advice)
}

// `number` counts from 0.
pub fn draw_footer(edit page: Page, seed: u64, number: Size, page_count: Size) {
  words = "Mobile {seed}, page {number + 1} of {page_count}"
  page.write(vec2(margin, footer_top + 2.6), :small, words)
}
