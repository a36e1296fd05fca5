import ./cut
import ./helpers { draw }
import ./plain { Bitmap }

// Grows a part on a small body, and checks that it shows and that it's attached.
fn expect_attached(grow: fn(edit Embryo, Stroke)) {
  var embryo = Embryo { rng: random.new(1) }
  body = embryo.body(vec2(0.0, 0.0), Curve { heading: 0.0, length: 2.0, radii: (16.0, 16.0) })
  bare = draw(embryo.sketch.fitted(vec2(1500.0, 1500.0), false))
  grow(edit embryo, body)
  var grown = draw(embryo.sketch.fitted(vec2(1500.0, 1500.0), false))
  expect Bitmap.of(grown) != Bitmap.of(bare)
  expect cut.around(edit grown) is not none
}

test "every tail is attached" {
  kind = each(Tail.all)
  expect_attached((edit embryo, body) => embryo.tail(kind, body[0], back))
}

test "every ridge is attached" {
  kind = each(Ridge.all)
  expect_attached((edit embryo, body) => embryo.ridge(kind, body))
}

test "every leg is attached" {
  kind = each(Leg.all)
  expect_attached((edit embryo, body) => embryo.leg(kind, body[0], down, 40.0))
}

test "every nose is attached" {
  kind = each(Nose.all)
  expect_attached((edit embryo, body) => embryo.nose(kind, body[0]))
}

test "every crown is attached" {
  kind = each(Crown.all)
  expect_attached((edit embryo, body) => embryo.crown(kind, body[0]))
}
