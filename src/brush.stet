// Draws strokes quickly, with exactly the pixels that shapes.stet gives them.
//
// A stroke's discs and links mostly hide each other, so the brush only follows what can show: the
// two sides of each link, and the arcs between them. It takes a stroke in sweeps, which cross each
// row in one span, so it only has to keep each row's leftmost and rightmost point. It finds those
// in 32-bit floats, many rows at a time, and leaves a row to shapes.stet if their error could
// matter.
import ./grid { Band, BandEdges, Edge, Grid, ShortEdge, band_rows, side }
import ./route { DiscNumber, Line, Route, max_links }
import ./shapes
import ./sketch { Disc, Sketch }

const line_lanes = 16
const arc_lanes = 8

// Each row's leftmost x is at its own number, and its rightmost is `rightward` further on. That one
// is negated, so that on both sides the least is the outermost. A vector may overhang the last row.
const rightward = side + line_lanes
const no_left = F32(side)
const no_right = F32(0)

// A brush is only scratch space, which is worth reusing.
pub type Brush { outermost: [F32; 2 * rightward], route: Route = Route.new() }

pub fn Brush.new() -> Brush {
  var brush = Brush { outermost: [no_right; 2 * rightward] }
  brush.outermost[..rightward].fill(no_left)
  brush
}

// Sets each pixel whose center the brush passes over. The sketch has to be fitted to the grid.
pub fn Brush.draw(edit self, fitted: Sketch, edit pixels: Grid) {
  for stroke in fitted.strokes {
    // A stroke that's longer than a route is drawn in parts, which share a disc.
    for first in 0..max(stroke.size - 1, 1) by max_links {
      discs = stroke[first..].first_items(max_links + 1)
      if not discs.is_empty() { @draw_discs(discs, edit pixels) }
    }
  }
}

simd fn Brush.draw_discs(edit self, discs: [Disc], edit pixels: Grid) {
  require 1 <= discs.size <= max_links + 1

  @route.survey(discs)
  if @route.is_close_call {
    shapes.draw(edit pixels, discs)
    return
  }

  var first: DiscNumber = 0
  loop {
    last: DiscNumber = min(@route.sweep_end(first), discs.size - 1)
    @trace_sweep(discs, first, last)
    (top, bottom) = @route.rows(first, last)
    for band in top / band_rows..bottom.ceil_div(band_rows) {
      @fill_band(band, discs[first..last + 1], edit pixels)
    }

    if last == discs.size - 1 { return }
    first = last
  }
}

// Finds the outermost points of the sweep from disc `first` to disc `last`.
inline fn Brush.trace_sweep(edit self, discs: [Disc], first: DiscNumber, last: DiscNumber) {
  require first <= last < discs.size

  links = (u32(1) << last) - (u32(1) << first)
  joints = links & ~(u32(1) << first)
  for hand in 0..2 {
    each_bit(links & @route.flanks[hand].has_line, k => @trace_line(@route.flanks[hand].line(k)))
  }

  for hand in 0..2 {
    each_bit(joints & @route.is_gentle & @route.flanks[hand].has_arc, k => {
      @trace_disc(discs[k], k, @route.flanks[hand].arc_after(k - 1))
    })
  }

  ends = (u32(1) << first) | (u32(1) << last)
  each_bit(ends | (joints & ~@route.is_gentle), k => {
    @trace_disc(discs[k], k, @route.cap(k, first, last))
  })
}

inline fn each_bit(mask: u32, visit: fn(Int)) {
  var left = mask
  while left != 0 {
    visit(left.trailing_zeros())
    left &= left - 1
  }
}

inline fn Brush.trace_line(edit self, line: Line) {
  Line { top, bottom, x, slope, faces_right } = line
  base = rightward * Int(faces_right)
  var done = F32(0)
  for y in top..bottom by line_lanes {
    for k in 0..line_lanes {
      (found, known) = (x + slope * (done + F32(k)), @outermost[base + y + k])
      @outermost[base + y + k] = if (k < bottom - y) & (found < known) { found } else { known }
    }

    done += F32(line_lanes)
  }
}

// Traces both sides of a disc, in at least these rows. More do no harm, as a row that misses the
// disc gets NaN, which is never the least.
inline fn Brush.trace_disc(edit self, disc: Disc, at: DiscNumber, rows: (Edge, Edge)) {
  (top, bottom) = rows

  // The distances to the poles are kept as whole rows and a fraction, so that they stay precise.
  (pole_top, pole_bottom) = (Int(@route.tops[at]), Int(@route.bottoms[at]))
  top_fraction = F32(F64(pole_top) + 0.5 - (disc.center.y - disc.radius))
  bottom_fraction = F32(disc.center.y + disc.radius - (F64(pole_bottom) - 0.5))
  x = F32(disc.center.x)
  var above = F32(top - pole_top), below = F32(pole_bottom - 1 - top)
  for y in top..bottom by arc_lanes {
    var halves = [F32(0); arc_lanes]
    for k in 0..arc_lanes {
      halves[k] = ((above + F32(k) + top_fraction) * (below - F32(k) + bottom_fraction)).sqrt()
    }

    for k in 0..arc_lanes { @outermost[y + k] = least(x - halves[k], @outermost[y + k]) }
    for k in 0..arc_lanes {
      @outermost[rightward + y + k] = least(-x - halves[k], @outermost[rightward + y + k])
    }

    (above, below) = (above + F32(arc_lanes), below - F32(arc_lanes))
  }
}

// Unlike `min`, this passes over a NaN in `found`, and takes one instruction.
inline fn least(found: F32, known: F32) -> F32 {
  if found < known { found } else { known }
}

// Fills the spans that were traced in one band, and forgets them.
inline fn Brush.fill_band(edit self, band: Band, discs: [Disc], edit pixels: Grid) {
  top = band * band_rows
  sure_within = 0.5 - @route.error
  var lefts: BandEdges = [0; band_rows], rights: BandEdges = [0; band_rows], doubtful: u32 = 0
  for k in 0..band_rows {
    (left, right) = (@outermost[top + k], -@outermost[rightward + top + k])
    (left_edge, right_edge) = (left.round_half_even(), right.round_half_even())
    is_sure = ((left - left_edge).abs() < sure_within) & ((right - right_edge).abs() < sure_within)
    doubtful |= if is_sure { 0 } else { u32(1) << k }
    lefts[k] = short_edge(if is_sure { left_edge } else { no_left })
    rights[k] = short_edge(right_edge)
  }

  for k in 0..band_rows { @outermost[top + k] = no_left }
  for k in 0..band_rows { @outermost[rightward + top + k] = no_right }

  pixels.fill_band(band, lefts, rights)
  each_bit(doubtful, k => shapes.draw_row(edit pixels, discs, top + k))
}

inline fn short_edge(whole: F32) -> ShortEdge {
  i16(whole.to_int(0, side) else panic("a fitted sketch stays on the grid"))
}
