import random
import ./helpers { corners_of, draw_tangle, fill_box, outline_of, picture, tangle_corners }
import ./plain { Bitmap, is_connected }

// Cuts around the drawing, and checks the pixels and the corners against a walk from pixel to
// pixel.
fn silhouette_of(take drawing: Grid) -> Bitmap? {
  expected = plain.cut_around(Bitmap.of(drawing))
  line = outline_of(edit drawing) else {
    expect expected is none
    return none
  }

  silhouette = Bitmap.of(drawing)
  expect expected == plain.Piece { corners: corners_of(line), silhouette }
  silhouette
}

fn cuts_to(drawing: Str, expected: Str) -> Bool {
  silhouette_of(picture(drawing)) == Bitmap.of(picture(expected))
}

test "an L is cut as it's drawn" { expect cuts_to("... .#. .##", "... .#. .##") }

test "nothing, two pieces and pieces that meet at a corner are refused" {
  expect silhouette_of(picture(each("", "#.#", "# . #", "#. .#", ".# #."))) is none
}

test "an enclosed gap stays cardboard, and an open one is cut away" {
  expect cuts_to("### #.# ###", "### ### ###")
  expect cuts_to("##### #...# #.#.# #...# #####", "##### ##### ##### ##### #####")
  expect cuts_to("#.# #.# ###", "#.# #.# ###")
  expect cuts_to("##. #.# ###", "##. #.# ###")
}

test "a piece may touch every side of the grid" {
  var drawing = Grid.new()
  fill_box(edit drawing, 0, 0, grid.side, grid.side)
  expect silhouette_of(drawing) == Bitmap.of(drawing)
}

test "a connected drawing is accepted, and what's accepted is connected" (first: u32, second: u32) {
  var drawing = Grid.new()
  for bit in 0..25 {
    if (((first | second) >> bit) & 1) == 1 { drawing.fill_span(bit / 5, 6 + bit % 5, 7 + bit % 5) }
  }

  if silhouette_of(drawing) is some(silhouette) {
    expect is_connected(silhouette)
  } else {
    expect not is_connected(Bitmap.of(drawing))
  }
}

test "a tangle of boxes is cut as it is pixel by pixel, in any part of the grid" (seed: u64) {
  var rng = random.new(seed), drawing = Grid.new()
  for corner in tangle_corners {
    draw_tangle(edit drawing, corner, edit rng)
    _ = silhouette_of(drawing)
  }
}
