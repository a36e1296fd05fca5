import random
import ./helpers { corners_of, draw_tangle, outline_of, picture, tangle_corners }

test "an L has six corners" {
  var drawing = picture("... .#. .##")
  line = outline_of(edit drawing) else panic("an L is one piece")
  expect corners_of(line).map(((x, y)) => "{x},{y}").join(" ") == "1,1 2,1 2,2 3,2 3,3 1,3"
  expect line.bounds == Bounds { left: 1, top: 1, right: 3, bottom: 3 }
}

test "a tangle's bounds are those of its steps, in any part of the grid" (seed: u64) {
  var rng = random.new(seed), drawing = Grid.new()
  for corner in tangle_corners {
    draw_tangle(edit drawing, corner, edit rng)
    line = outline_of(edit drawing) else continue
    (xs, ys) = (line.steps.map(step => Int(x_of(step))), line.steps.map(step => Int(y_of(step))))
    Bounds { left, top, right, bottom } = line.bounds
    expect xs.min() == left and ys.min() == top and xs.max() == right and ys.max() == bottom
  }
}
