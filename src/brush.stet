// Draws strokes quickly, with exactly the pixels that shapes.stet gives them.
//
// A stroke's discs and links mostly hide each other, so the brush only follows what can show: the
// two sides of each link, and the arcs between them. It takes a stroke in sweeps, which cross each
// row in one span, so it only has to keep each row's leftmost and rightmost point. It finds those
// in 32-bit floats, many rows at a time, and leaves a row to shapes.stet if their error could
// matter.
part proofs/brush

import ./grid { Band, BandEdges, Edge, Grid, ShortEdge, band_rows, side }
import ./route {
  DiscNumber, Extent, Line, Route, Ticks, error_for, max_links, middle, tick_bits, ticks_per_pixel,
}
import ./shapes
import ./sketch { Disc, Sketch }

const line_lanes = 16
const arc_lanes = 8

// Each row's leftmost x is at its own number, and its rightmost is `rightward` further on. That one
// is negated, so that on both sides the least is the outermost. A vector may overhang the last row.
const rightward = side + line_lanes
const untraced = F32(middle)

// A brush is only scratch space, which is worth reusing.
pub type Brush { outermost: [F32; 2 * rightward], route: Route = Route.new() }

pub fn Brush.new() -> Brush { Brush { outermost: [untraced; 2 * rightward] } }

// Sets each pixel whose center the brush passes over. The sketch has to be fitted to the grid.
pub fn Brush.draw(edit self, fitted: Sketch, edit pixels: Grid) {
  for stroke in fitted.strokes {
    // A stroke that's longer than a route is drawn in parts, which share a disc.
    for first in 0..max(stroke.size - 1, 1) by max_links {
      discs = stroke[first..].first_items(max_links + 1)
      if not discs.is_empty() { @draw_discs(discs, edit pixels) }
    }
  }
}

simd fn Brush.draw_discs(edit self, discs: [Disc], edit pixels: Grid) {
  require 1 <= discs.size <= max_links + 1

  @route.survey(discs)
  if @route.is_close_call {
    shapes.draw(edit pixels, discs)
    return
  }

  var first: DiscNumber = 0
  loop {
    last: DiscNumber = min(@route.sweep_end(first), discs.size - 1)
    @trace_sweep(discs, first, last)
    (top, bottom) = @route.rows(first, last)
    for band in top / band_rows..bottom.ceil_div(band_rows) {
      @fill_band(band, discs[first..last + 1], edit pixels)
    }

    if last == discs.size - 1 { return }
    first = last
  }
}

// Finds the outermost points of the sweep from disc `first` to disc `last`.
inline fn Brush.trace_sweep(edit self, discs: [Disc], first: DiscNumber, last: DiscNumber) {
  require first <= last < discs.size

  joints = ((u32(1) << last) - (u32(1) << first)) & ~(u32(1) << first)
  for k in first..last {
    for hand in 0..2 { @trace_line(@route.flanks[hand].line(k)) }
  }

  for hand in 0..2 {
    each_bit(joints & @route.is_gentle & @route.flanks[hand].has_arc, k => {
      @trace_disc(discs[k], k, @route.flanks[hand].arc_after(k - 1))
    })
  }

  ends = (u32(1) << first) | (u32(1) << last)
  each_bit(ends | (joints & ~@route.is_gentle), k => {
    @trace_disc(discs[k], k, @route.cap(k, first, last))
  })
}

inline fn each_bit(mask: u32, visit: fn(Int)) {
  var left = mask
  while left != 0 {
    visit(left.trailing_zeros())
    left &= left - 1
  }
}

inline fn Brush.trace_line(edit self, line: Line) {
  Line { top, rows, x, slope, faces_right } = line
  var at = rightward * Int(faces_right) + top, done = F32(0)
  loop {
    for k in 0..line_lanes {
      row = done + F32(k)
      (found, known) = (line_at(x, slope, row), @outermost[at + k])
      @outermost[at + k] = if (row < rows) & (found < known) { found } else { known }
    }

    done += F32(line_lanes)
    if done >= rows { return }
    at += line_lanes
  }
}

inline fn line_at(x: F32, slope: F32, row: F32) -> F32 { x + slope * row }

// Traces both sides of a disc, in at least these rows. More do no harm, as a row that misses the
// disc gets NaN, which is never the least.
inline fn Brush.trace_disc(edit self, disc: Disc, at: DiscNumber, rows: (Edge, Edge)) {
  (top, bottom) = rows

  // The distances to the poles are kept as whole rows and a fraction, so that they stay precise.
  (pole_top, pole_bottom) = (Int(@route.tops[at]), Int(@route.bottoms[at]))
  top_fraction = F32(F64(pole_top) + 0.5 - (disc.center.y - disc.radius))
  bottom_fraction = F32(disc.center.y + disc.radius - (F64(pole_bottom) - 0.5))
  x = F32(disc.center.x - F64(middle))
  var above = F32(top - pole_top), below = F32(pole_bottom - 1 - top)
  for y in top..bottom by arc_lanes {
    var halves = [F32(0); arc_lanes]
    for k in 0..arc_lanes {
      halves[k] = half_width(above + F32(k), top_fraction, below - F32(k), bottom_fraction)
    }

    for k in 0..arc_lanes { @outermost[y + k] = least(x - halves[k], @outermost[y + k]) }
    for k in 0..arc_lanes {
      @outermost[rightward + y + k] = least(-x - halves[k], @outermost[rightward + y + k])
    }

    (above, below) = (above + F32(arc_lanes), below - F32(arc_lanes))
  }
}

inline fn half_width(above: F32, top_fraction: F32, below: F32, bottom_fraction: F32) -> F32 {
  ((above + top_fraction) * (below + bottom_fraction)).sqrt()
}

// Unlike `min`, this passes over a NaN in `found`, and takes one instruction.
inline fn least(found: F32, known: F32) -> F32 {
  if found < known { found } else { known }
}

// Fills the spans that were traced in one band, and forgets them.
inline fn Brush.fill_band(edit self, band: Band, discs: [Disc], edit pixels: Grid) {
  top = band * band_rows
  error = @route.error
  var lefts: BandEdges = [0; band_rows], rights: BandEdges = [0; band_rows]
  var margins = [i16(0); band_rows]
  for k in 0..band_rows {
    (left, left_margin) = nearest_edge(@outermost[top + k], error)
    (right, right_margin) = nearest_edge(-@outermost[rightward + top + k], error)
    (lefts[k], rights[k], margins[k]) = (left, right, min(left_margin, right_margin))
  }

  var doubtful: u32 = 0
  for k in 0..band_rows {
    doubtful |= if is_in_doubt(margins[k], error) { u32(1) << k } else { 0 }
  }

  for k in 0..band_rows {
    rights[k] = if is_in_doubt(margins[k], error) { 0 } else { rights[k] }
  }

  for k in 0..band_rows { @outermost[top + k] = untraced }
  for k in 0..band_rows { @outermost[rightward + top + k] = untraced }

  pixels.fill_band(band, lefts, rights)
  each_bit(doubtful, k => shapes.draw_row(edit pixels, discs, top + k))
}

inline fn is_in_doubt(margin: i16, error: Ticks) -> Bool { margin <= 2 * error }

const to_middle = middle * ticks_per_pixel

// Returns the nearest edge to `x + error`, and by how many ticks that has passed a half. If it's by
// more than twice the error, the true x has the same nearest edge.
inline fn nearest_edge(x: F32, error: Ticks) -> (ShortEdge, i16) {
  // The route is on the grid, so this only clamps what rounds to the grid's own edge anyway.
  ticks = i32((x * F32(ticks_per_pixel)).to_int_clamped(-to_middle, to_middle))
  shifted = ticks + to_middle + ticks_per_pixel / 2 + i32(error)
  (i16(shifted >> tick_bits), i16(min(shifted & (ticks_per_pixel - 1), i16.max_value())))
}
