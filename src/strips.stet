// The pages of full-size strips, to lay each stick on and copy its marks from. Their layout fits
// both A4 and Letter paper.
import vectors { vec2 }
import ./design { Design }
import ./eyes { Punch }
import ./frame { margin }
import ./materials { Materials }
import ./mobile { Stick }
import ./pdf { Page }

const max_piece_length = frame.width.floor().to_int() else panic("a page's width is finite")
const min_last_piece = 20

// Each piece of a strip has a row. Ten hold five strips of 300 mm.
const rows_per_page = 10
const first_row = 30.0
const row_height = 23.6

// The band that the stick lies on, from the top of its row. Ticks stick out past a straw's sides.
const band_top = 9.4
const band_bottom = 12.8
const tick_overhang = 1.8

// The widest label is "100000. Scrimbington".
const label_width = 29

// A page has the strips of sticks `first..end`.
pub data Sheet { first: Size, end: Size }

// Fills each page with as many whole strips as fit.
pub fn sheets(sticks: [Stick]) -> List<Sheet> {
  var pages = List<Sheet>(), free_rows = 0
  for level, stick in sticks {
    rows = pieces_of(stick).size
    if rows > free_rows {
      pages.push(Sheet { first: level, end: level })
      free_rows = rows_per_page
    }

    pages[pages.size - 1].end += 1
    free_rows -= rows
  }

  pages
}

// A stretch of a strip, in millimeters from its stick's left end.
data Piece { from: Int, to: Int }

fn Piece.has(self, mark: Int) -> Bool { @from < mark < @to }

fn pieces_of(stick: Stick) -> List<Piece> {
  // End to end, they're as long as the stick, and each fits between the margins.
  claim result.size > 0 and result[0].from == 0 and result[result.size - 1].to == stick.length
  claim every piece in result { 0 < piece.to - piece.from <= 186 }
  claim every at in 1..result.size {
    result[at].from == result[at - 1].to and is_clear_of_ticks(stick, result[at].from)
  }

  var pieces = List<Piece>(), from = 0
  while stick.length - from > max_piece_length {
    to = last_join(stick, from, min(from + max_piece_length, stick.length - min_last_piece))
    pieces.push(Piece { from, to })
    from = to
  }

  pieces.push(Piece { from, to: stick.length })
  pieces
}

spec fn is_clear_of_ticks(stick: Stick, join: Int) -> Bool {
  (stick.tie - join).abs() > 3 and every load in stick.loads { (load.at - join).abs() > 3 }
}

fn last_join(stick: Stick, after: Int, limit: Int) -> Int {
  room = 3
  for join in reverse after + 1..limit + 1 {
    if (stick.tie - join).abs() > room and stick.loads.all(load => (load.at - join).abs() > room) {
      return join
    }
  }

  panic("five ticks can only rule out 35 mm")
}

// Other materials, or another punch, give the same mobile other ticks.
fn planned_for(stock: Materials, punch: Punch?) -> Text {
  sticks = "sticks of {stock.stick_length} mm, ten of which weigh {stock.ten_sticks_grams()} g"
  card = "cardboard of {stock.card_weight} g per square meter"
  if punch is some(mm) {
    "Planned for {sticks}, {card}, and a {mm} mm punch."
  } else {
    "Planned for {sticks}, and {card}."
  }
}

pub fn draw_page(design: Design, sheet: Sheet) -> Page {
  var page = Page.new(), top = first_row
  frame.draw_header(
    edit page,
    "Lay each stick on its strip, starting at the LEFT end. Copy the ticks, and cut the stick at the end that says CUT.",
  )

  page.write(
    vec2(margin, 22.2),
    :plain,
    "If a strip is in pieces, cut them out with their words, and tape them in order so that the tall gray lines meet.",
  )

  page.write(vec2(margin, 26.6), :plain, planned_for(design.stock, design.punch))

  for level in sheet.first..sheet.end {
    stick = design.sticks[level]
    pieces = pieces_of(stick)
    for number, piece in pieces {
      var heading = "Stick {level + 1}"
      if pieces.size > 1 { heading.add(", piece {number + 1} of {pieces.size}") }
      page.within(vec2(margin, top), 1.0, (edit row) => {
        row.write(vec2(1.0, 3.2), :heading, heading)
        draw_band(edit row, stick, piece)
        draw_ticks(edit row, design, level, piece)
      })

      top += row_height
    }
  }

  page
}

fn draw_upright(edit row: Page, x: F64, top: F64, bottom: F64) {
  row.line(vec2(x, top), vec2(x, bottom))
}

fn draw_band(edit row: Page, stick: Stick, piece: Piece) {
  width = F64(piece.to - piece.from)
  row.pen(:gray, 0.2)
  for y in [band_top, band_bottom] { row.line(vec2(0.0, y), vec2(width, y)) }
  if piece.from > 0 { draw_upright(edit row, 0.0, 0.0, row_height - 2.0) }
  if piece.to < stick.length { draw_upright(edit row, width, 0.0, row_height - 2.0) }

  // These words fit in the 10 mm at each end that has no knot.
  row.pen(:black, 0.3)
  if piece.from == 0 {
    draw_upright(edit row, 0.0, band_top - tick_overhang, band_bottom + tick_overhang)
    row.write(vec2(0.8, band_bottom - 0.75), :small, "LEFT")
  }

  if piece.to == stick.length {
    draw_upright(edit row, width, band_top - tick_overhang, band_bottom + tick_overhang)
    row.write(vec2(width - 6.5, band_bottom - 0.75), :small, "CUT")
  }
}

// Each tick points the way that its thread goes, so both show where the tie shares a load's mark.
fn draw_ticks(edit row: Page, design: Design, level: Size, piece: Piece) {
  stick = design.sticks[level]

  // Words may go past the stick's end, but not past a join, where they'd be cut off.
  width = if piece.to == stick.length { max_piece_length } else { piece.to - piece.from }
  loads = stick.loads.filter(load => piece.has(load.at))
  ticks = loads.map(load => load.at - piece.from)
  foot = band_bottom + tick_overhang
  for at, start in label_starts(ticks, width) {
    (tick, left) = (F64(ticks[at]), F64(start))
    row.pen(:black, 0.3)
    draw_upright(edit row, tick, band_top, foot)
    row.write(vec2(left, foot + 3.2), :small, design.load_label(loads[at].hanging, level))
    row.write(vec2(left, foot + 6.2), :small, "thread {loads[at].drop} mm")

    // A label that had to move gets a line from its tick.
    if start != ticks[at] - 1 {
      row.pen(:gray, 0.15)
      row.line(vec2(tick, foot), vec2(left + 1.0, foot + 0.7))
    }
  }

  if piece.has(stick.tie) {
    tie = stick.tie - piece.from
    (left, head) = (F64(label_starts([tie], width)[0]), band_top - tick_overhang)
    row.pen(:red, 0.3)
    draw_upright(edit row, F64(tie), head, band_bottom)
    row.write(vec2(left, head - 0.9), :small, "hang the stick by this")
  }
}

// Starts each label a millimeter before its tick, unless it would run into the next label or off
// the piece. A piece that ends at a join is at least 132 mm long, so it has room for four.
fn label_starts(ticks: [Int], width: Int) -> List<Int> {
  var starts = List<Int>(), free = 1
  for at, tick in ticks {
    start = min(max(tick - 1, free), width - (ticks.size - at) * label_width)
    starts.push(start)
    free = start + label_width
  }

  starts
}
