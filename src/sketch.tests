import math { pi }
import ./helpers { disc_at, draw, outline_of }
import ./moments

fn area_of(stroke: Stroke) -> F64 {
  F64(moments.measure(draw(Sketch { strokes: [stroke] })).area)
}

test "strokes cover the areas that geometry gives" {
  start = disc_at(500.0, 500.0, 200.0)
  circle = pi * 200.0 * 200.0
  expect area_of([start]).is_near(circle, 100.0)
  expect area_of([start, start, disc_at(510.0, 500.0, 50.0)]) == area_of([start])
  expect area_of([start, disc_at(800.0, 900.0, 200.0)]).is_near(circle + 400.0 * 500.0, 100.0)

  // A cone with a 60 degree tip is two triangles and two thirds of the circle.
  cone = 200.0 * 200.0 * 3.0.sqrt() + circle * 2.0 / 3.0
  expect area_of([start, disc_at(900.0, 500.0, 0.0)]).is_near(cone, 100.0)
}

test "any stroke, however thin, is fitted as one piece inside its box" (
  steps: [(i8, i8, u8); 3],
  is_mirrored: Bool,
) {
  stroke = steps.map(((x, y, radius)) => disc_at(F64(x), F64(y), 0.001 + F64(radius)))
  var drawing = draw(Sketch { strokes: [stroke] }.fitted(vec2(2048.0, 900.0), is_mirrored))
  bounds = outline_of(edit drawing)?.bounds else panic("it fell apart")
  expect bounds.bottom <= 900
  expect bounds.right >= 2048 - 35 or bounds.bottom >= 900 - 35
}

test "markings are mirrored along with strokes" {
  head = disc_at(9.0, 0.0, 2.0)
  sketch = Sketch {
    strokes: [[disc_at(0.0, 0.0, 1.0), head]],
    markings: [Marking { feature: :eye, disc: head }],
  }

  fitted = sketch.fitted(vec2(2000.0, 2000.0), true)
  expect fitted.markings[0].disc == fitted.strokes[0][1]
  expect fitted.strokes[0][1].center.x < fitted.strokes[0][0].center.x
}
