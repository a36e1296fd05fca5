import random
import ./anatomy { Plan }
import ./grid { Grid }
import ./helpers { corners_of, fitted_sketch, outline_of }
import ./moments

test "a trail follows the whole outline, and sweeps the area inside it" (seed: u64, plan: Plan) {
  var rng = random.new(seed)
  var pixels = helpers.draw(fitted_sketch(plan, edit rng))
  line = outline_of(edit pixels) else panic("every part is attached")
  points = Trail.of(line).points

  var corners: List<(Int, Int)> = [(points[0].x, points[0].y)]
  for at in 1..points.size - 1 {
    (before, after) = (points[at - 1], points[at + 1])
    if before.x != after.x and before.y != after.y { corners.push((points[at].x, points[at].y)) }
  }

  expect corners == corners_of(line)
  expect points.last() == TrailPoint { ..points[0], swept: i32(moments.measure(pixels).area) }
}

// A block's left, top, right and bottom.
type Block = (Int, Int, Int, Int)

// Fills the blocks, turned to face one of four ways, and says whether scissors can cut them out.
fn can_cut(blocks: [Block], facing: Int) -> Bool {
  var pixels = Grid.new()
  for (left, top, right, bottom) in blocks {
    (near, far) = if facing % 2 == 0 { (top, bottom) } else { (1000 - bottom, 1000 - top) }
    if facing < 2 {
      helpers.fill_box(edit pixels, left, near, right, far)
    } else {
      helpers.fill_box(edit pixels, near, left, far, right)
    }
  }

  line = outline_of(edit pixels) else panic("the blocks are one piece")
  Trail.of(line).lets_scissors_in()
}

// Returns the cardboard around a gap that has a straight neck, and then a chamber. Each size is a
// width and a depth.
fn flask(neck: (Int, Int), chamber: (Int, Int)) -> List<Block> {
  floor = neck.1 + chamber.1
  [
    (0, 0, 100, floor),
    (100 + neck.0, 0, 400, neck.1),
    (100 + chamber.0, neck.1, 400, floor),
    (0, floor, 400, floor + 70),
  ]
}

// 10 mm² is 5,142.5 pixels, and 1 mm is 22.7.
test "a slot is too narrow from the first pixel over 10 square millimeters" {
  facing = each(0..4)
  expect can_cut(flask((6, 57), (6, 800)), facing)
  expect not can_cut(flask((1, 1), (6, 857)), facing)
}

test "a mouth of 1.1 mm lets scissors in, and a smaller one doesn't" {
  facing = each(0..4)
  expect can_cut(flask((25, 70), (200, 200)), facing)
  expect not can_cut(flask((each(1, 22, 24), 70), (200, 200)), facing)
}

test "a flask is too narrow if its neck is, and it holds over 10 square millimeters" (seed: u64) {
  var rng = random.new(seed)
  neck = (rng.between(1, 46), rng.between(1, 100))
  chamber = (rng.between(46, 90), rng.between(46, 90))
  waste = neck.0 * neck.1 + chamber.0 * chamber.1
  is_kept = can_cut(flask(neck, chamber), rng.below(4))
  if neck.0 < 25 and waste > 5142 { expect not is_kept }

  // A line of 25 pixels can also clip up to 156 from the square corner where the neck ends.
  if neck.0 >= 25 or waste + 156 <= 5142 { expect is_kept }
}

// The largest triangle that a line makes with the chamber's top is 17 by 18, or 153 pixels.
test "a square corner that a line clips counts as waste, which errs toward caution" {
  facing = each(0..4)
  expect not can_cut(flask((4, 26), (77, 65)), facing)
  expect not can_cut(flask((4, 26), (52, 96)), facing)  // 4,992 + 153 pixels
  expect can_cut(flask((4, 26), (58, 86)), facing)      // 4,988 + 153 pixels
}

test "a line across a thin joint shuts off cardboard, and not waste" {
  expect can_cut([(0, 0, 300, 300), (150, 300, 155, 400), (0, 400, 300, 700)], each(0..4))
}

// A pointed notch that's 1 mm wide at 20 mm from its point has 10 mm² behind that line.
fn notch(depth_per_width: Int) -> List<Block> {
  var blocks: List<Block> = [(0, 0, 100, 900)]
  for y in 0..900 {
    blocks.push((100 + max(800 - y, 0) / depth_per_width, y, 900, y + 1))
  }

  blocks
}

test "a pointed notch is only too narrow if it's a long sliver" {
  facing = each(0..4)
  expect can_cut(notch(each(2, 5, 15)), facing)
  expect not can_cut(notch(24), facing)
}
