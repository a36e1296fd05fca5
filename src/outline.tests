import ./helpers { fill_box, is_connected }

// Each word is a row, in which # is cardboard.
fn picture(rows: Str) -> Grid {
  var pixels = Grid.new()
  for y, row in rows.words().list() {
    for x, pixel in row.bytes {
      if pixel == '#' { pixels.fill_span(y, x, x + 1) }
    }
  }

  pixels
}

fn cuts_to(drawing: Str, expected: Str) -> Bool {
  cut_around(picture(drawing)) is some(piece) and piece.silhouette == picture(expected)
}

test "an L has six corners" {
  piece = cut_around(picture("... .#. .##")) else panic("an L is one piece")
  expect piece.outline.corners.map(corner => "{corner.x},{corner.y}").join(" ")
    == "1,1 2,1 2,2 3,2 3,3 1,3"
  expect piece.outline.bounds() == Bounds { left: 1, top: 1, right: 3, bottom: 3 }
}

test "nothing, two pieces and pieces that meet at a corner are refused" {
  expect cut_around(picture(each("", "#.#", "# . #", "#. .#", ".# #."))) is none
}

test "an enclosed gap stays cardboard, and an open one is cut away" {
  expect cuts_to("### #.# ###", "### ### ###")
  expect cuts_to("##### #...# #.#.# #...# #####", "##### ##### ##### ##### #####")
  expect cuts_to("#.# #.# ###", "#.# #.# ###")
  expect cuts_to("##. #.# ###", "##. #.# ###")
}

test "a piece may touch every side of the grid" {
  var drawing = Grid.new()
  fill_box(edit drawing, 0, 0, grid.side, grid.side)
  expect cut_around(drawing) is some(piece) and piece.silhouette == drawing
}

test "a connected drawing is accepted, and what's accepted is connected" (first: u32, second: u32) {
  var drawing = Grid.new()
  for bit in 0..25 {
    if (((first | second) >> bit) & 1) == 1 { drawing.fill_span(bit / 5, 6 + bit % 5, 7 + bit % 5) }
  }

  if cut_around(drawing) is some(piece) {
    expect is_connected(piece.silhouette)
  } else {
    expect not is_connected(drawing)
  }
}
