// The program's plain methods, from before it was tuned. Tests compare the fast code with these.
import ./grid { Grid }
import ./sketch { Disc, Point, Sketch }

// Sets each pixel whose center the brush passes over. The sketch has to be fitted to the grid.
pub fn draw(drawing: Sketch) -> Grid {
  var pixels = Grid.new()
  for stroke in drawing.strokes {
    for at, disc in stroke {
      draw_disc(edit pixels, disc)
      if at > 0 { draw_link(edit pixels, stroke[at - 1], disc) }
    }
  }

  pixels
}

fn nearest_edge(position: F64) -> grid.Edge {
  position.round().to_int(0, grid.side) else panic("a fitted sketch stays on the grid")
}

fn draw_disc(edit pixels: Grid, disc: Disc) {
  Disc { center, radius } = disc
  for y in nearest_edge(center.y - radius)..nearest_edge(center.y + radius) {
    down = F64(y) + 0.5 - center.y
    half = max(radius * radius - down * down, 0.0).sqrt()  // Rounding may go just below 0.
    pixels.fill_span(y, nearest_edge(center.x - half), nearest_edge(center.x + half))
  }
}

// Fills the space between the two lines that touch both discs.
fn draw_link(edit pixels: Grid, from: Disc, to: Disc) {
  distance = (to.center - from.center).length()
  if distance <= (from.radius - to.radius).abs() { return }  // One disc holds the other.

  along = (to.center - from.center) * (1.0 / distance)
  taper = (from.radius - to.radius) / distance
  across = along.perpendicular() * (1.0 - taper * taper).sqrt()
  left = along * taper + across
  right = along * taper - across
  draw_convex(edit pixels, [
    from.center + left * from.radius,
    to.center + left * to.radius,
    to.center + right * to.radius,
    from.center + right * from.radius,
  ])
}

fn draw_convex(edit pixels: Grid, corners: [Point; 4]) {
  var top = corners[0].y, bottom = top
  for corner in corners { (top, bottom) = (min(top, corner.y), max(bottom, corner.y)) }

  for y in nearest_edge(top)..nearest_edge(bottom) {
    level = F64(y) + 0.5
    var left = F64.infinity(), right = -left
    for at, from in corners {
      to = corners[(at + 1) % 4]
      if (from.y < level) != (to.y < level) {
        x = from.x + (to.x - from.x) * (level - from.y) / (to.y - from.y)
        (left, right) = (min(left, x), max(right, x))
      }
    }

    if left < right { pixels.fill_span(y, nearest_edge(left), nearest_edge(right)) }
  }
}
