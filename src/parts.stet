// Random fins, legs, tails and heads. Each part starts inside the disc that it grows from, so that
// it's attached. A creature faces right and is about 170 units long. Headings are in degrees,
// clockwise from straight ahead.
import math { pi, tau }
import random { Rng }
import vectors { vec2 }
import ./sketch { Disc, Marking, Point, Sketch, Stroke }

pub const down = 90.0
pub const back = 180.0
pub const up = 270.0

// The shape of a body or a limb, from its root to its tip.
pub data Curve {
  heading: F64,
  length: F64,
  radii: (F64, F64),
  belly: F64 = 0.0,  // extra radius halfway along
  bend: F64 = 0.0,   // degrees turned evenly
  curl: F64 = 0.0,   // degrees turned mostly near the tip
  wave: F64 = 0.0,   // degrees swung to each side
}

const curve_steps = 24

// These have an item for each disc of a curve.
const fractions = at_each_disc(t => t)
const bulges = at_each_disc(t => (pi * t).sin())
const swings = at_each_disc(t => (tau * t).sin())

fn at_each_disc(shape: fn(F64) -> F64) -> [F64; curve_steps + 1] {
  var values = [0.0; curve_steps + 1]
  for step in 0..=curve_steps { values[step] = shape(F64(step) / F64(curve_steps)) }
  values
}

pub simd fn Curve.stroke(self, root: Point) -> Stroke {
  var cosines = [0.0; curve_steps], sines = [0.0; curve_steps]
  if @bend == 0.0 and @curl == 0.0 and @wave == 0.0 {
    direction = toward(@heading)
    (cosines, sines) = ([direction.x; curve_steps], [direction.y; curve_steps])
  } else {
    for step in 0..curve_steps {
      t = fractions[step]
      angle = (@heading + @bend * t + @curl * t * t * t + @wave * swings[step]).to_radians()
      (cosines[step], sines[step]) = (angle.cos(), angle.sin())
    }
  }

  var center = root
  List.filled_by(curve_steps + 1, step => {
    if step > 0 {
      center += vec2(cosines[step - 1], sines[step - 1]) * (@length / F64(curve_steps))
    }

    Disc { center, radius: mix(@radii.0, @radii.1, fractions[step]) + @belly * bulges[step] }
  })
}

pub fn mix(from: F64, to: F64, t: F64) -> F64 { from + (to - from) * t }

// Returns `count` numbers that are evenly spaced, from `from` to `to`.
pub fn spaced(count: Size, from: F64, to: F64) -> List<F64> {
  require count >= 2

  List.filled_by(count, at => mix(from, to, F64(at) / F64(count - 1)))
}

fn toward(heading: F64) -> Point { vec2(heading.to_radians().cos(), heading.to_radians().sin()) }

// Returns the point that's this fraction of the way from a disc's center to its edge.
pub fn inside(disc: Disc, heading: F64, fraction: F64) -> Point {
  disc.center + toward(heading) * (disc.radius * fraction)
}

// Returns the disc that's this fraction of the way along a stroke.
pub fn along(stroke: Stroke, fraction: F64) -> Disc {
  stroke[(fraction * F64(stroke.size - 1)).round().to_int() else panic("the fraction is finite")]
}

// A creature while it grows.
pub data Embryo { rng: Rng, sketch: Sketch = Sketch {} }

pub fn Embryo.roll(edit self, low: F64, high: F64) -> F64 { mix(low, high, @rng.float()) }

pub fn Embryo.pick<T: Copy>(edit self, choices: [T]) -> T { choices[@rng.below(choices.size)] }

pub fn Embryo.body(edit self, root: Point, curve: Curve) -> Stroke {
  stroke = curve.stroke(root)
  @sketch.strokes.push(stroke)
  stroke
}

// Returns the limb's tip.
pub fn Embryo.limb(edit self, root: Point, curve: Curve) -> Disc { along(@body(root, curve), 1.0) }

pub fn Embryo.ball(edit self, center: Point, radius: F64) -> Disc {
  disc = Disc { center, radius }
  @sketch.strokes.push([disc])
  disc
}

pub fn Embryo.mark(edit self, feature: sketch.Feature, center: Point, radius: F64) {
  @sketch.markings.push(Marking { feature, disc: Disc { center, radius } })
}

// A pointed fin, a horn or a beak.
pub fn Embryo.spike(
  edit self,
  root: Point,
  heading: F64,
  length: F64,
  radius: F64,
  bend: F64 = 0.0,
) {
  _ = @limb(root, Curve { heading, length, radii: (radius, 2.5), bend })
}

// Rays that overlap to make a scalloped fin or wing. The pairs are for its first ray and its last.
pub fn Embryo.fan(
  edit self,
  root: Point,
  headings: (F64, F64),
  lengths: (F64, F64),
  bend: F64 = 0.0,
) {
  rays = @rng.between(4, 5)
  spacing = (headings.1 - headings.0).abs().to_radians() / F64(rays - 1)
  for t in spaced(rays, 0.0, 1.0) {
    heading = mix(headings.0, headings.1, t)
    length = mix(lengths.0, lengths.1, t)
    _ = @limb(root, Curve { heading, length, radii: (7.0, 0.6 * spacing * length), bend })
  }
}

pub type Tail = fan | fork | whip | curl | club | plumes

pub fn Embryo.tail(edit self, kind: Tail, rump: Disc, heading: F64) {
  root = inside(rump, heading, 0.5)
  length = @roll(30.0, 44.0)
  spread = @roll(28.0, 48.0)
  match kind {
    :fan => @fan(root, (heading - spread, heading + spread), (length * 0.8, length))
    :fork => for side in [-1.0, 1.0] {
      bend = -25.0 * side
      _ = @limb(root, Curve {
        heading: heading + spread * side - bend,
        length,
        radii: (9.0, 3.0),
        belly: 4.0,
        bend,
      })
    }
    :whip => _ = @limb(root, Curve {
      heading,
      length: length * 1.7,
      radii: (12.0, 3.0),
      bend: spread * 1.5,
      wave: 30.0,
    })
    :curl => _ = @limb(root, Curve {
      heading,
      length: length + 70.0,
      radii: (9.0, 4.5),
      bend: 170.0,
      curl: -400.0,
    })
    :club => {
      tip = @limb(root, Curve {
        heading,
        length: length * 1.4,
        radii: (10.0, 5.0),
        bend: spread * 2.0,
      })

      _ = @ball(tip.center, @roll(10.0, 14.0))
    }
    :plumes => for side in [-1.0, 0.0, 1.0] {
      _ = @limb(root, Curve {
        heading: heading + 24.0 * side,
        length: length * 1.4,
        radii: (5.0, 7.5),
        bend: spread * side,
      })
    }
  }
}

pub type Ridge = spikes | humps | sail | fin | wing

pub fn Embryo.ridge(edit self, kind: Ridge, body: Stroke) {
  middle = along(body, @roll(0.45, 0.6))
  height = middle.radius + @roll(14.0, 24.0)
  match kind {
    :spikes => for t in spaced(@rng.between(3, 4), 0.15, 0.75) {
      (disc, heading) = (along(body, t), up + mix(-35.0, 20.0, t))
      @spike(inside(disc, heading, 0.8), heading, height * 0.45, 10.0)
    }
    :humps => for t in spaced(2, 0.15, 0.65) {
      _ = @ball(inside(along(body, t), up, 1.0), @roll(12.0, 16.0))
    }
    :sail => @fan(middle.center, (up - 55.0, up + 15.0), (height * 0.85, height), bend: -15.0)
    :fin => @spike(inside(middle, up, 0.6), up, height, 18.0, bend: -70.0)
    :wing =>
      @fan(inside(middle, up, 0.5), (up - 45.0, up + 10.0), (42.0, @roll(60.0, 78.0)), bend: -35.0)
  }
}

pub type Leg = stump | boot | stilt | paw

pub fn Embryo.leg(edit self, kind: Leg, hip: Disc, heading: F64, length: F64) {
  root = inside(hip, heading, 0.6)
  match kind {
    :stump => _ = @limb(root, Curve { heading, length: length * 0.8, radii: (9.0, 7.0) })
    :boot => {
      ankle = @limb(root, Curve { heading, length, radii: (8.0, 5.0) })
      _ = @limb(ankle.center, Curve { heading: 0.0, length: 9.0, radii: (5.0, 6.0) })
    }
    :stilt => _ = @limb(root, Curve {
      heading: heading - 20.0,
      length: length * 1.4,
      radii: (8.0, 4.0),
      bend: 40.0,
    })
    :paw => _ = @ball(@limb(root, Curve { heading, length, radii: (7.0, 4.5) }).center, 8.0)
  }
}

pub type Nose = snout | beak | jaws | trunk

pub fn Embryo.nose(edit self, kind: Nose, head: Disc) {
  heading = @roll(-5.0, 20.0)
  root = inside(head, heading, 0.55)
  length = @roll(22.0, 34.0)
  match kind {
    :snout =>
      _ = @limb(root, Curve { heading, length: length * 0.6, radii: (11.0, @roll(7.0, 12.0)) })
    :beak => @spike(root, heading - 15.0, length * 1.1, 9.0, bend: @roll(0.0, 50.0))
    :jaws => for side in [-1.0, 1.0] {
      @spike(root, heading + 38.0 * side, length, 9.0, bend: -20.0 * side)
    }
    :trunk => _ = @limb(root, Curve {
      heading: heading + 35.0,
      length: length + 25.0,
      radii: (9.0, 4.5),
      bend: -140.0,
    })
  }
}

pub type Crown = ears | horns | feelers | crest | tusk

pub fn Embryo.crown(edit self, kind: Crown, head: Disc) {
  length = @roll(20.0, 30.0)
  match kind {
    :crest => @fan(inside(head, up, 0.7), (up - 65.0, up + 20.0), (length * 0.7, length * 0.85))
    :tusk => @spike(inside(head, up + 20.0, 0.8), up + 20.0, length * 1.2, 7.0)
    :ears => for heading in [up - 32.0, up + 24.0] {
      _ = @limb(inside(head, heading, 0.85), Curve {
        heading,
        length,
        radii: (4.5, 3.5),
        belly: 3.5,
      })
    }
    :horns => for side in [-1.0, 1.0] {
      @spike(inside(head, up + 35.0 * side, 0.8), up + 55.0 * side, length, 7.0, bend: -80.0 * side)
    }
    :feelers => for side in [-1.0, 1.0] {
      heading = up + 20.0 * side
      tip = @limb(inside(head, heading, 0.85), Curve {
        heading,
        length,
        radii: (4.5, 4.0),
        bend: 20.0 * side,
      })

      _ = @ball(tip.center, 7.5)
    }
  }
}

// An eye and a smile, seen from the side.
pub fn Embryo.face(edit self, head: Disc) {
  @mark(:eye, inside(head, up + 40.0, 0.35), @roll(4.5, 6.5))
  @mark(:smile, inside(head, 35.0, 0.42), head.radius * 0.35)
}

// Grows a neck, with a head on its end.
pub fn Embryo.head(edit self, root: Point, neck: Curve, nose: Nose) {
  head = @ball(@limb(root, neck).center, @roll(16.0, 21.0))
  @nose(nose, head)
  if @rng.chance(0.85) { @crown(@pick(Crown.all), head) }
  @face(head)
}

pub fn Embryo.spots(edit self, body: Stroke) {
  for t in spaced(3, 0.15, 0.7) {
    disc = along(body, t)
    @mark(:spot, inside(disc, down, @roll(0.3, 0.6)), disc.radius * @roll(0.12, 0.22))
  }
}
