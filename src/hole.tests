import ./helpers { expect_good_hole, fill_box }
import ./plain { Bitmap }

// Each box is its left, top, right and bottom edges.
fn boxes(parts: [(Int, Int, Int, Int)]) -> Grid {
  var cardboard = Grid.new()
  for (left, top, right, bottom) in parts { fill_box(edit cardboard, left, top, right, bottom) }
  cardboard
}

fn center_in(cardboard: Grid) -> Pixel? {
  hole = try find(cardboard)
  expect_good_hole(Bitmap.of(cardboard), hole)
  hole.center
}

test "a rectangle hangs from its middle, as high as the rim allows" {
  expect center_in(boxes([(100, 200, 901, 1000)])) == Pixel { x: 500, y: 315 }
  expect center_in(boxes([(0, 0, side, side)])) == Pixel { x: 1024, y: 115 }
}

test "a strip has to be as wide as the rim" {
  expect center_in(boxes([(0, 0, 231, 1000)])) == Pixel { x: 115, y: 115 }
  expect center_in(boxes([(0, 0, 230, 1000)])) is none
}

test "a strip has to be tall enough to hang steadily" {
  expect center_in(boxes([(0, 0, 1001, 595)])) == Pixel { x: 500, y: 115 }
  expect center_in(boxes([(0, 0, 1001, 594)])) is none
}

test "a thin horn is passed over for the body below it" {
  expect center_in(boxes([(490, 0, 511, 500), (0, 500, 1001, 1500)])) == Pixel { x: 500, y: 614 }
}

test "an arch hangs, though it balances in the air, and a cup doesn't" {
  left = (0, 0, 300, 1500)
  right = (1201, 0, 1501, 1500)
  expect center_in(boxes([left, right, (0, 0, 1501, 300)])) == Pixel { x: 750, y: 115 }
  expect center_in(boxes([left, right, (0, 1200, 1501, 1500)])) is none
}

test "an empty grid and a crumb have no spot" {
  expect center_in(boxes([])) is none
  expect center_in(boxes([(5, 5, 9, 9)])) is none
}

test "the search finds the row that trying each in turn does" (parts: [(u8, u8, u8, u8); 6]) {
  cardboard = boxes(parts.map(((left, top, width, height)) => {
    (2 * Int(left), 4 * Int(top), 2 * Int(left) + 2 * Int(width), 4 * Int(top) + 4 * Int(height))
  }))

  bitmap = Bitmap.of(cardboard)
  for x in 0..1000 by 111 {
    lowest = side - rim_radius - 1 - x
    expect highest_rim(cardboard, x, lowest) == plain.highest_rim(bitmap, x, lowest)
  }
}
