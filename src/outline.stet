// Turns a drawing into one piece of cardboard, and the line to cut it out by.
import ./grid { Edge, Grid }

// Outlines have thousands of corners, and are most of what a mobile keeps in memory.
pub data Corner { x: u16, y: u16 }

// A closed line along the edges of pixels, so that it encloses exactly the pixels that are weighed.
// It runs clockwise, and its sides are level and upright in turn, starting with a level one.
pub type Outline { pub readonly corners: List<Corner> }

pub data Bounds { left: Edge, top: Edge, right: Edge, bottom: Edge }

pub data Piece { outline: Outline, silhouette: Grid }

// Returns what one cut around the drawing gives. Any gap that the drawing encloses, as between
// crossed legs, stays cardboard. Returns none if the drawing is empty, or if the cut would leave
// some of it behind. Pixels that only meet at a corner don't hold together.
pub fn cut_around(drawing: Grid) -> Piece? {
  outline = follow_edge(drawing, try drawing.first_pixel())
  silhouette = outline.inside()
  if not silhouette.covers(drawing) { return none }
  Piece { outline, silhouette }
}

// Walks from the top left corner of the first pixel, with cardboard on the right hand, and back.
fn follow_edge(drawing: Grid, first: grid.Pixel) -> Outline {
  var corners: List<Corner> = [Corner { x: u16(first.x), y: u16(first.y) }]
  var x: Int = first.x, y: Int = first.y, dx = 1, dy = 0
  loop {
    (x, y) = (x + dx, y + dy)
    if x == first.x and y == first.y { return Outline { corners } }

    ahead_right = drawing.has(x + (dx - dy - 1) / 2, y + (dy + dx - 1) / 2)
    ahead_left = drawing.has(x + (dx + dy - 1) / 2, y + (dy - dx - 1) / 2)
    if ahead_right and not ahead_left { continue }

    corners.push(Corner { x: u16(x), y: u16(y) })
    (dx, dy) = if ahead_right { (dy, -dx) } else { (-dy, dx) }
  }
}

// Returns the pixels that the outline encloses.
pub fn Outline.inside(self) -> Grid {
  var pixels = Grid.new()
  for at in 0..@corners.size by 2 {
    (from, to) = (@corners[at], @corners[at + 1])
    if from.y < grid.side {
      pixels.flip_span(from.y, min(from.x, to.x), max(from.x, to.x))
    }
  }

  pixels.fill_between_edges()
  pixels
}

pub fn Outline.bounds(self) -> Bounds {
  var bounds = Bounds { left: grid.side, top: grid.side, right: 0, bottom: 0 }
  for corner in @corners {
    bounds.left = min(bounds.left, corner.x)
    bounds.top = min(bounds.top, corner.y)
    bounds.right = max(bounds.right, corner.x)
    bounds.bottom = max(bounds.bottom, corner.y)
  }

  bounds
}
