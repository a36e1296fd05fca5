// Works out which lines and arcs can show along a stroke, with a vector lane for each link. Rows
// are given as edges, so a line from 3 to 5 crosses rows 3 and 4.
import vectors { vec2 }
import ./grid { Edge, ShortEdge, side }
import ./shapes { Link, touch }
import ./sketch { Disc, Point }

pub const max_links = 24

// Link number k leads from disc k to disc k + 1. In a mask, both have bit k.
pub type LinkNumber = Int where 0 <= it < max_links
pub type DiscNumber = Int where 0 <= it <= max_links

pub const tick_bits = 18
pub const ticks_per_pixel = 1 << tick_bits
pub type Ticks = i16 where 0 <= it <= 1000

// A length in pixels, rounded down.
pub type Extent = Int where 0 <= it <= 4 * side

// Floats are more precise near 0, so an x that's kept in one is measured from the grid's middle.
pub const middle = side / 2

// Arrays that are read at k + 1 are padded to a whole number of vectors.
const padded = 32
type Rows = [ShortEdge; padded]

// A line is at `x` in the middle of its top row, and moves by `slope` in each row. If it faces
// right, both are negated.
pub data Line { top: Edge, rows: F32, x: F32, slope: F32, faces_right: Bool }

// One side of a route: a line along each link, and an arc after it if the route turns away.
pub type Flank {
  starts: Rows = [0; padded],
  ends: Rows = [0; padded],
  heights: [F32; max_links] = [0.0; max_links],
  xs: [F32; max_links] = [0.0; max_links],
  slopes: [F32; max_links] = [0.0; max_links],
  normals_x: [F32; padded] = [0.0; padded],
  normals_y: [F32; padded] = [0.0; padded],

  // This has a bit for each disc that shows an arc, but only if its joint is gentle.
  pub readonly has_arc: u32 = 0,
  arc_tops: Rows = [0; padded],
  arc_bottoms: Rows = [0; padded],
}

pub type Route {
  pub readonly flanks: [Flank; 2] = [Flank {}; 2],

  // The discs where the route turns and tapers so little that only a short arc shows on each side.
  pub readonly is_gentle: u32 = 0,

  // How far a point may be from its true x, if it's worked out in 32-bit floats.
  pub readonly error: Ticks = 0,

  // Whether a corner or a pole is off the grid, or so near the middle of a row that rounding could
  // matter. If so, the rest of the route can't be trusted.
  pub readonly is_close_call: Bool = false,

  pub readonly tops: Rows = [0; padded],
  pub readonly bottoms: Rows = [0; padded],
  has_link: u32 = 0,
  top_sinks: u32 = 0,
  top_rises: u32 = 0,
  bottom_sinks: u32 = 0,
  bottom_rises: u32 = 0,
}

pub fn Route.new() -> Route { Route {} }

// Further than this from the middle of a row, all sums in 64-bit floats agree on which side it is.
const close_call = 1e-6

inline fn bit(k: Int, is_set: Bool) -> u32 {
  require 0 <= k < 32

  if is_set { u32(1) << k } else { 0 }
}

// Returns the nearest edge, and whether that's a close call.
inline fn row_at(y: F64) -> (ShortEdge, Bool) {
  whole = y.round_half_even()
  edge = whole.to_int(0, side)
  (i16(edge else 0), (edge is none) | ((y - whole).abs() > 0.5 - close_call))
}

// Discs, with a lane for each. The last one is repeated to the end, which adds no links.
data DiscLanes { xs: [F64; padded], ys: [F64; padded], radii: [F64; padded] }

inline fn DiscLanes.at(self, k: DiscNumber) -> Disc {
  Disc { center: vec2(@xs[k], @ys[k]), radius: @radii[k] }
}

// Replaces the route with the one through these discs.
pub simd fn Route.survey(edit self, discs: [Disc]) {
  require 1 <= discs.size <= max_links + 1

  Disc { center, radius } = discs[discs.size - 1]
  var lanes = DiscLanes { xs: [center.x; padded], ys: [center.y; padded], radii: [radius; padded] }
  for k, disc in discs {
    (lanes.xs[k], lanes.ys[k], lanes.radii[k]) = (disc.center.x, disc.center.y, disc.radius)
  }

  @survey_poles(lanes)
  var largest = radius.to_int_clamped(0, side)
  if discs.size > 1 { largest = max(largest, @survey_links(lanes)) }

  @error = error_for(largest)
}

// An x is rounded twice, by up to 16 ticks each, and turning it into ticks is allowed 17 more. The
// roundings of a line's run or an arc's width add a tick in 12 pixels. proofs/brush.stet shows
// this, and takes the worst case of each step, even of one that's exact.
pub inline fn error_for(largest: Extent) -> Ticks { i16(51 + largest / 12) }

inline fn Route.survey_poles(edit self, lanes: DiscLanes) {
  var close_calls: u32 = 0
  for k in 0..padded {
    (x, y, radius) = (lanes.xs[k], lanes.ys[k], lanes.radii[k])
    (top, is_top_close) = row_at(y - radius)
    (bottom, is_bottom_close) = row_at(y + radius)
    (@tops[k], @bottoms[k]) = (top, bottom)
    is_off_side = (x - radius <= -0.5) | (x + radius >= F64(side) + 0.5)
    close_calls |= bit(k, is_top_close | is_bottom_close | is_off_side)
  }

  var top_sinks: u32 = 0, top_rises: u32 = 0, bottom_sinks: u32 = 0, bottom_rises: u32 = 0
  for k in 0..max_links {
    top_sinks |= bit(k, @tops[k + 1] > @tops[k])
    top_rises |= bit(k, @tops[k + 1] < @tops[k])
    bottom_sinks |= bit(k, @bottoms[k + 1] > @bottoms[k])
    bottom_rises |= bit(k, @bottoms[k + 1] < @bottoms[k])
  }

  @is_close_call = close_calls != 0
  (@top_sinks, @top_rises) = (top_sinks, top_rises)
  (@bottom_sinks, @bottom_rises) = (bottom_sinks, bottom_rises)
}

// Returns a size that no link's length, and no radius but the last, is a whole pixel above.
inline fn Route.survey_links(edit self, lanes: DiscLanes) -> Extent {
  var has_link: u32 = 0, is_steady: u32 = 0, close_calls: u32 = 0, sizes = [F32(0); max_links]
  for k in 0..max_links {
    (from, to) = (lanes.at(k), lanes.at(k + 1))
    link = Link.between(from, to)
    is_left_close = @flanks[0].set_line(k, from, to, link.exists, link.left)
    is_right_close = @flanks[1].set_line(k, from, to, link.exists, link.right)
    close_calls |= bit(k, link.exists & (is_left_close | is_right_close))
    has_link |= bit(k, link.exists)
    is_steady |= bit(k, link.exists & (link.taper.abs() < 0.9))
    sizes[k] = F32(link.length + from.radius)
  }

  @is_close_call = @is_close_call or close_calls != 0
  @has_link = has_link
  @is_gentle = is_steady & (is_steady <<% 1)
  @is_gentle &= @flanks[0].set_arcs(@tops, @bottoms, 1.0)
  @is_gentle &= @flanks[1].set_arcs(@tops, @bottoms, -1.0)

  var largest: i32 = 0
  for size in sizes {
    largest = max(largest, i32(size.to_int_clamped(0, 4 * side)))
  }

  largest
}

// Returns whether either end is a close call.
inline fn Flank.set_line(
  edit self,
  k: LinkNumber,
  from: Disc,
  to: Disc,
  exists: Bool,
  direction: Point,
) -> Bool {
  normal = vec2(if exists { direction.x } else { 0.0 }, if exists { direction.y } else { 0.0 })
  (start, end) = (touch(from, normal), touch(to, normal))
  (start_row, is_start_close) = row_at(start.y)
  (end_row, is_end_close) = row_at(end.y)
  slope = (end.x - start.x) / (end.y - start.y)
  top = (if start.y < end.y { start.y } else { end.y }).round_half_even()
  x = start.x - F64(middle) + slope * (top + 0.5 - start.y)

  (@starts[k], @ends[k]) = (start_row, end_row)
  sign: F32 = if F32(normal.x) > 0.0 { -1.0 } else { 1.0 }
  (@xs[k], @slopes[k]) = (sign * F32(x), sign * F32(slope))
  @heights[k] = if exists {
    F32(end.y.round_half_even() - start.y.round_half_even()).abs()
  } else {
    0.0
  }

  (@normals_x[k], @normals_y[k]) = (F32(normal.x), F32(normal.y))
  is_start_close | is_end_close
}

// Returns the discs where this side turns by less than 18 degrees. `hand` is the sign of a turn
// toward this side, which hides the arc.
inline fn Flank.set_arcs(edit self, tops: Rows, bottoms: Rows, hand: F32) -> u32 {
  var has_arc: u32 = 0, is_slight: u32 = 0
  for k in 0..max_links {
    before = vec2(@normals_x[k], @normals_y[k])
    after = vec2(@normals_x[k + 1], @normals_y[k + 1])
    passes_pole = (before.x > 0.0) != (after.x > 0.0)
    (from, to) = (@ends[k], @starts[k + 1])
    top = if passes_pole & (before.y < 0.0) { tops[k + 1] } else { min(from, to) }
    bottom = if passes_pole & (before.y > 0.0) { bottoms[k + 1] } else { max(from, to) }
    (@arc_tops[k], @arc_bottoms[k]) = (top, bottom)

    has_arc |= bit(k, (top < bottom) & (hand * before.cross(after) < 1e-5))
    is_slight |= bit(k, before.dot(after) > 0.95)
  }

  @has_arc = has_arc <<% 1
  is_slight <<% 1
}

pub inline fn Flank.line(self, k: LinkNumber) -> Line {
  Line {
    top: min(@starts[k], @ends[k]),
    rows: @heights[k],
    x: @xs[k],
    slope: @slopes[k],
    faces_right: @normals_x[k] > 0.0,
  }
}

// Returns the rows of the arc that comes after this link.
pub inline fn Flank.arc_after(self, k: LinkNumber) -> (Edge, Edge) {
  (@arc_tops[k], @arc_bottoms[k])
}

// Returns the furthest disc that a sweep can reach from `first`. A row can only cross a stroke
// twice if its top sinks and then rises again, or its bottom rises and then sinks.
pub inline fn Route.sweep_end(self, first: DiscNumber) -> Int {
  min(next(@top_rises, next(@top_sinks, first)), next(@bottom_sinks, next(@bottom_rises, first)))
}

// Returns the first bit that's set, starting at `from`, or else the last disc.
inline fn next(mask: u32, from: Int) -> Int {
  require 0 <= from <= max_links

  min(from + (mask >> from).trailing_zeros(), max_links)
}

// Returns the rows that the discs `first..=last` cover.
pub inline fn Route.rows(self, first: DiscNumber, last: DiscNumber) -> (Edge, Edge) {
  var top: ShortEdge = side, bottom: ShortEdge = 0
  for k in 0..padded {
    is_in = (first <= k) & (k <= last)
    top = min(top, if is_in { @tops[k] } else { side })
    bottom = max(bottom, if is_in { @bottoms[k] } else { 0 })
  }

  (top, bottom)
}

// Returns the rows where a disc may show past the links on each side of it, in the sweep
// `first..=last`. What shows runs from a link's corners to any pole that the next disc doesn't
// pass.
pub inline fn Route.cap(self, k: DiscNumber, first: DiscNumber, last: DiscNumber) -> (Edge, Edge) {
  var top = @tops[k], bottom = @bottoms[k]
  if k > first and ((@has_link >> (k - 1)) & 1) == 1 {
    (left, right) = (@flanks[0].ends[k - 1], @flanks[1].ends[k - 1])
    if @tops[k - 1] < @tops[k] { top = min(left, right) }
    if @bottoms[k - 1] > @bottoms[k] { bottom = max(left, right) }
  }

  if k < last and ((@has_link >> k) & 1) == 1 {
    (left, right) = (@flanks[0].starts[k], @flanks[1].starts[k])
    if @tops[k + 1] < @tops[k] { top = max(top, min(left, right)) }
    if @bottoms[k + 1] > @bottoms[k] { bottom = min(bottom, max(left, right)) }
  }

  (top, bottom)
}
