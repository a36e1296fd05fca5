import random
import ./helpers { corners_of, fill_box, outline_of }
import ./plain { Bitmap, is_connected }

data Piece { outline: Outline, silhouette: Bitmap }

// Also checks the answer against a walk from pixel to pixel.
fn cut_around(take drawing: Grid) -> Piece? {
  expected = plain.cut_around(Bitmap.of(drawing))
  line = outline_of(edit drawing) else {
    expect expected is none
    return none
  }

  piece = Piece { outline: line, silhouette: Bitmap.of(drawing) }
  expect expected
    == plain.Piece { corners: corners_of(piece.outline), silhouette: piece.silhouette }
  piece
}

// Each word is a row, in which # is cardboard.
fn picture(rows: Str) -> Grid {
  var pixels = Grid.new()
  for y, row in rows.words().list() {
    for x, pixel in row.bytes {
      if pixel == '#' { pixels.fill_span(y, x, x + 1) }
    }
  }

  pixels
}

fn cuts_to(drawing: Str, expected: Str) -> Bool {
  cut_around(picture(drawing)) is some(piece) and piece.silhouette == Bitmap.of(picture(expected))
}

test "an L has six corners" {
  piece = cut_around(picture("... .#. .##")) else panic("an L is one piece")
  expect corners_of(piece.outline).map(((x, y)) => "{x},{y}").join(" ") == "1,1 2,1 2,2 3,2 3,3 1,3"
  expect piece.outline.bounds == Bounds { left: 1, top: 1, right: 3, bottom: 3 }
}

test "nothing, two pieces and pieces that meet at a corner are refused" {
  expect cut_around(picture(each("", "#.#", "# . #", "#. .#", ".# #."))) is none
}

test "an enclosed gap stays cardboard, and an open one is cut away" {
  expect cuts_to("### #.# ###", "### ### ###")
  expect cuts_to("##### #...# #.#.# #...# #####", "##### ##### ##### ##### #####")
  expect cuts_to("#.# #.# ###", "#.# #.# ###")
  expect cuts_to("##. #.# ###", "##. #.# ###")
}

test "a piece may touch every side of the grid" {
  var drawing = Grid.new()
  fill_box(edit drawing, 0, 0, grid.side, grid.side)
  expect cut_around(drawing) is some(piece) and piece.silhouette == Bitmap.of(drawing)
}

test "a connected drawing is accepted, and what's accepted is connected" (first: u32, second: u32) {
  var drawing = Grid.new()
  for bit in 0..25 {
    if (((first | second) >> bit) & 1) == 1 { drawing.fill_span(bit / 5, 6 + bit % 5, 7 + bit % 5) }
  }

  if cut_around(drawing) is some(piece) {
    expect is_connected(piece.silhouette)
  } else {
    expect not is_connected(Bitmap.of(drawing))
  }
}

test "a tangle of boxes is cut as it is pixel by pixel, in any part of the grid" (seed: u64) {
  var rng = random.new(seed), drawing = Grid.new()
  for corner in [0, 20, grid.side - 24] {
    drawing.clear()
    for _ in 0..rng.below(60) {
      (width, height) = if rng.chance(0.5) {
        (1, rng.between(1, 24))
      } else {
        (rng.between(1, 24), 1)
      }

      (left, top) = (corner + rng.between(0, 24 - width), corner + rng.between(0, 24 - height))
      fill_box(edit drawing, left, top, left + width, top + height)
    }

    piece = cut_around(drawing) else continue
    (xs, ys) = (
      piece.outline.steps.map(step => Int(x_of(step))),
      piece.outline.steps.map(step => Int(y_of(step))),
    )
    Bounds { left, top, right, bottom } = piece.outline.bounds
    expect xs.min() == left and ys.min() == top and xs.max() == right and ys.max() == bottom
  }
}
