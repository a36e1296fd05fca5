// Says exactly which pixels a stroke covers: those whose centers are in one of its discs, or in a
// link between two of them. This is too slow for whole sketches, so the brush only asks about the
// rows that it can't be sure of.
import ./grid { Coordinate, Edge, Grid }
import ./sketch { Disc, Point }

inline fn nearest_edge(position: F64) -> Edge {
  position.round().to_int(0, grid.side) else panic("a fitted sketch stays on the grid")
}

// A link is the space between the two lines that touch both discs. `left` and `right` are the
// directions from either center to where the lines touch. If one disc holds the other, there are no
// such lines, and the other fields mean nothing.
pub data Link { exists: Bool, length: F64, taper: F64, left: Point, right: Point }

pub inline fn Link.between(from: Disc, to: Disc) -> Link {
  length = (to.center - from.center).length()
  along = (to.center - from.center) * (1.0 / length)
  taper = (from.radius - to.radius) / length
  across = along.perpendicular() * (1.0 - taper * taper).sqrt()
  Link {
    exists: length > (from.radius - to.radius).abs(),
    length,
    taper,
    left: along * taper + across,
    right: along * taper - across,
  }
}

pub inline fn touch(disc: Disc, direction: Point) -> Point { disc.center + direction * disc.radius }

// Draws the stroke through these discs.
pub fn draw(edit pixels: Grid, discs: [Disc]) {
  var top: Edge = grid.side, bottom: Edge = 0
  for Disc { center, radius } in discs {
    top = min(top, nearest_edge(center.y - radius))
    bottom = max(bottom, nearest_edge(center.y + radius))
  }

  // Rounding can put a link's corner just beyond its disc.
  for y in max(top - 1, 0)..min(bottom + 1, grid.side) { draw_row(edit pixels, discs, y) }
}

// Draws one row of that stroke.
pub fn draw_row(edit pixels: Grid, discs: [Disc], y: Coordinate) {
  var joined: Span = no_span
  level = F64(y) + 0.5
  for at, disc in discs {
    before = discs[max(at - 1, 0)]
    if level + 1.0 < min(before.center.y - before.radius, disc.center.y - disc.radius) { continue }
    if level - 1.0 > max(before.center.y + before.radius, disc.center.y + disc.radius) { continue }

    // Most spans overlap the one before, and it's quicker to fill them together.
    for (left, right) in [link_span(before, disc, y), disc_span(disc, y)] {
      if left >= right { continue }
      if left <= joined.1 and joined.0 <= right {
        joined = (min(joined.0, left), max(joined.1, right))
      } else {
        pixels.fill_span(y, joined.0, joined.1)
        joined = (left, right)
      }
    }
  }

  pixels.fill_span(y, joined.0, joined.1)
}

type Span = (Edge, Edge)
const no_span: Span = (0, 0)

fn disc_span(disc: Disc, y: Coordinate) -> Span {
  Disc { center, radius } = disc
  if not nearest_edge(center.y - radius) <= y < nearest_edge(center.y + radius) { return no_span }

  down = F64(y) + 0.5 - center.y
  half = max(radius * radius - down * down, 0.0).sqrt()  // Rounding may go just below 0.
  (nearest_edge(center.x - half), nearest_edge(center.x + half))
}

fn link_span(start: Disc, end: Disc, y: Coordinate) -> Span {
  link = Link.between(start, end)
  if not link.exists { return no_span }

  corners = [
    touch(start, link.left),
    touch(end, link.left),
    touch(end, link.right),
    touch(start, link.right),
  ]
  level = F64(y) + 0.5
  var left = F64.infinity(), right = -left
  for at, from in corners {
    to = corners[(at + 1) % 4]
    if (from.y < level) != (to.y < level) {
      x = from.x + (to.x - from.x) * (level - from.y) / (to.y - from.y)
      (left, right) = (min(left, x), max(right, x))
    }
  }

  if left < right { (nearest_edge(left), nearest_edge(right)) } else { no_span }
}
