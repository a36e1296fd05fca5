import random
import vectors { vec2 }
import ./anatomy { Plan }
import ./cut
import ./helpers { corners_of }
import ./moments

test "a trail follows the whole outline, and sweeps the area inside it" (seed: u64, plan: Plan) {
  var rng = random.new(seed)
  var pixels = helpers.draw(anatomy.sketch_of(plan, edit rng).fitted(vec2(2000.0, 1680.0), false))
  line = Outline.of(cut.around(edit pixels) else panic("every part is attached"), pixels)
  points = Trail.of(line).points

  var corners: List<(Int, Int)> = [(points[0].x, points[0].y)]
  for at in 1..points.size - 1 {
    (before, after) = (points[at - 1], points[at + 1])
    if before.x != after.x and before.y != after.y { corners.push((points[at].x, points[at].y)) }
  }

  expect corners == corners_of(line)
  expect points.last() == Point { ..points[0], swept: i32(moments.measure(pixels).area) }
}
