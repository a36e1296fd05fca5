// The body plans, which say where a creature's parts go.
import random { Rng }
import vectors { vec2 }
import ./parts {
  Crown, Curve, Embryo, Leg, Nose, Ridge, Tail, along, back, down, inside, mix, spaced, up,
}
import ./sketch { Sketch }

pub type Plan = swimmer | walker | flyer | drifter | snail | grub | serpent

const origin = vec2(0.0, 0.0)

pub fn sketch_of(plan: Plan, edit rng: Rng) -> Sketch {
  var embryo = Embryo { rng: random.new(rng.next()) }
  match plan {
    :swimmer => grow_swimmer(edit embryo)
    :walker => grow_walker(edit embryo)
    :flyer => grow_flyer(edit embryo)
    :drifter => grow_drifter(edit embryo)
    :snail => grow_snail(edit embryo)
    :grub => grow_grub(edit embryo)
    :serpent => grow_serpent(edit embryo)
  }

  take embryo.sketch
}

// Something like a fish or a whale.
fn grow_swimmer(edit embryo: Embryo) {
  bend = embryo.roll(-35.0, 25.0)
  body = embryo.body(origin, Curve {
    heading: -bend / 2.0,
    length: embryo.roll(60.0, 90.0),
    radii: (8.0, embryo.roll(15.0, 26.0)),
    belly: embryo.roll(8.0, 22.0),
    bend,
  })

  // A plump body would swallow its tail, so that grows on a stalk.
  astern = back - bend / 2.0
  stalk = embryo.limb(origin, Curve { heading: astern, length: 12.0, radii: (12.0, 7.0) })
  embryo.tail(embryo.pick([Tail.fan, :fork, :fork, :plumes]), stalk, astern)
  embryo.ridge(embryo.pick([Ridge.spikes, :sail, :fin, :wing]), body)

  chest = inside(along(body, 0.65), down, 0.7)
  if embryo.rng.chance(0.5) {
    embryo.fan(chest, (down - 5.0, down + 50.0), (24.0, embryo.roll(28.0, 38.0)))
  } else {
    embryo.spike(chest, down, embryo.roll(30.0, 42.0), 12.0, bend: 60.0)
  }

  if embryo.rng.chance(0.6) { embryo.nose(embryo.pick(Nose.all), along(body, 1.0)) }
  embryo.face(along(body, 0.95))
  embryo.spots(body)
}

// Something like a dog, a camel or a dinosaur.
fn grow_walker(edit embryo: Embryo) {
  legs = embryo.rng.between(2, 4)
  body = embryo.body(origin, Curve {
    heading: 0.0,
    length: F64(legs) * 11.0 + embryo.roll(14.0, 26.0),
    radii: (embryo.roll(19.0, 25.0), embryo.roll(19.0, 25.0)),
    belly: embryo.roll(4.0, 10.0),
  })

  leg = embryo.pick(Leg.all)
  leg_length = embryo.roll(30.0, 46.0)
  for t in spaced(legs, 0.0, 1.0) {
    embryo.leg(leg, along(body, t), down + mix(16.0, -16.0, t), leg_length)
  }

  rump = embryo.ball(inside(body[0], back + 10.0, 0.8), 10.0)
  embryo.tail(embryo.pick(Tail.all), rump, back + 10.0)
  if embryo.rng.chance(0.75) { embryo.ridge(embryo.pick(Ridge.all), body) }
  neck = Curve {
    heading: embryo.roll(-45.0, -20.0),
    length: embryo.roll(32.0, 75.0),
    radii: (15.0, 9.0),
    bend: -35.0,
  }

  embryo.head(along(body, 1.0).center, neck, embryo.pick(Nose.all))
  embryo.spots(body)
}

// Something like a bird.
fn grow_flyer(edit embryo: Embryo) {
  body = embryo.body(origin, Curve {
    heading: 10.0,
    length: embryo.roll(45.0, 60.0),
    radii: (10.0, 18.0),
    belly: embryo.roll(7.0, 14.0),
    bend: -35.0,
  })

  embryo.ridge(:wing, body)
  embryo.tail(embryo.pick([Tail.fan, :fork, :plumes]), body[0], back + embryo.roll(-20.0, 5.0))

  if embryo.rng.chance(0.5) {
    lengths = (42.0, embryo.roll(52.0, 66.0))
    embryo.fan(inside(along(body, 0.6), down, 0.4), (down + 40.0, down - 10.0), lengths, bend: 35.0)
  } else {
    leg = embryo.pick([Leg.boot, :stilt, :paw])
    for side in [-1.0, 1.0] { embryo.leg(leg, along(body, 0.55), down + 20.0 * side, 38.0) }
  }

  neck = Curve { heading: -10.0, length: embryo.roll(26.0, 52.0), radii: (14.0, 8.0), bend: -45.0 }
  embryo.head(along(body, 1.0).center, neck, embryo.pick([Nose.beak, :beak, :jaws, :trunk]))
}

// Something like a jellyfish or an octopus, seen from the front.
fn grow_drifter(edit embryo: Embryo) {
  dome = embryo.ball(origin, embryo.roll(30.0, 40.0))
  arms = embryo.rng.between(4, 6)
  splay = F64(arms) * embryo.roll(7.0, 11.0)
  is_curly = embryo.rng.chance(0.5)
  for side in spaced(arms, -1.0, 1.0) {
    _ = embryo.limb(inside(dome, down + side * 70.0, 0.75), Curve {
      heading: down + side * splay * 0.7,
      length: embryo.roll(55.0, 85.0),
      radii: (9.0, 4.0),
      curl: if is_curly { side * 170.0 } else { 0.0 },
      wave: if is_curly { 0.0 } else { 32.0 },
    })
  }

  if embryo.rng.chance(0.7) { embryo.crown(embryo.pick(Crown.all), dome) }
  has_fins = embryo.rng.chance(0.5)
  for side in [-1.0, 1.0] {
    heading = up + side * 80.0
    if has_fins {
      embryo.fan(inside(dome, heading, 0.8), (heading - 25.0, heading + 25.0), (28.0, 28.0))
    }

    embryo.mark(:eye, inside(dome, down + side * 85.0, 0.45), 7.0)
  }

  embryo.mark(:smile, inside(dome, down, 0.3), 11.0)
}

// Something like a snail or a tortoise.
fn grow_snail(edit embryo: Embryo) {
  body = embryo.body(origin, Curve {
    heading: 0.0,
    length: embryo.roll(80.0, 95.0),
    radii: (10.0, 13.0),
  })

  leg = embryo.pick([Leg.stump, :paw])
  for t in spaced(embryo.rng.between(3, 4), 0.1, 0.95) {
    embryo.leg(leg, along(body, t), down + mix(15.0, -15.0, t), 20.0)
  }

  grow_shell(edit embryo, along(body, 0.42))
  embryo.tail(embryo.pick([Tail.fork, :fan, :whip]), body[0], back)
  neck = Curve { heading: -20.0, length: embryo.roll(35.0, 55.0), radii: (13.0, 10.0), bend: -60.0 }
  embryo.head(along(body, 1.0).center, neck, embryo.pick([Nose.snout, :snout, :trunk]))
}

// A row of plump segments. The arch in its back gives it somewhere high to hang from.
fn grow_grub(edit embryo: Embryo) {
  segments = embryo.rng.between(3, 4)
  arch = embryo.roll(70.0, 110.0)
  body = embryo.body(origin, Curve {
    heading: -arch / 2.0,
    length: 36.0 * F64(segments - 1),
    radii: (17.0, 18.0),
    belly: embryo.roll(10.0, 16.0),
    bend: arch,
  })

  leg = embryo.pick([Leg.stump, :boot, :paw])
  has_bristles = embryo.rng.chance(0.5)
  for t in spaced(segments, 0.0, 1.0) {
    core = along(body, t)
    segment = embryo.ball(inside(core, up + mix(-30.0, 20.0, t), 0.55), core.radius * 0.5 + 8.0)
    embryo.leg(leg, core, down, core.radius * 0.5 + 20.0)
    embryo.mark(:spot, inside(segment, down, 0.4), embryo.roll(4.0, 6.0))
    heading = up + mix(-40.0, 0.0, t)
    if has_bristles {
      embryo.spike(inside(segment, heading, 0.8), heading, 20.0, 8.0)
    }
  }

  neck = Curve { heading: 0.0, length: embryo.roll(36.0, 44.0), radii: (13.0, 10.0), bend: -45.0 }
  embryo.head(along(body, 1.0).center, neck, embryo.pick([Nose.snout, :jaws]))
}

fn grow_shell(edit embryo: Embryo, base: sketch.Disc) {
  radius = embryo.roll(32.0, 42.0)
  shell = embryo.ball(base.center - vec2(0.0, radius * 0.75), radius)
  is_spiky = embryo.rng.chance(0.5)
  for heading in spaced(embryo.rng.between(5, 7), up - 85.0, up + 70.0) {
    if is_spiky {
      embryo.spike(inside(shell, heading, 0.9), heading, 17.0, 9.0)
    }

    embryo.mark(:spot, inside(shell, heading + 180.0, 0.7), embryo.roll(3.0, 4.5))
  }
}

// Something like a seahorse, which stands on its curled tail.
fn grow_serpent(edit embryo: Embryo) {
  body = embryo.body(origin, Curve {
    heading: down - 30.0,
    length: embryo.roll(50.0, 65.0),
    radii: (14.0, 12.0),
    belly: embryo.roll(6.0, 13.0),
    bend: 70.0,
  })

  _ = embryo.limb(along(body, 1.0).center, Curve {
    heading: down + 40.0,
    length: embryo.roll(90.0, 120.0),
    radii: (12.0, 4.5),
    bend: embryo.roll(90.0, 130.0),
    curl: embryo.roll(80.0, 200.0),
  })

  span = embryo.roll(28.0, 48.0)
  embryo.fan(inside(along(body, 0.35), back, 0.5), (back - 10.0, back + 40.0), (span * 0.8, span))
  if embryo.rng.chance(0.6) {
    arm = embryo.pick([Leg.stump, :paw])
    for t in [0.35, 0.7] { embryo.leg(arm, along(body, t), mix(-15.0, 60.0, t), 28.0) }
  }

  neck = Curve {
    heading: up - 20.0,
    length: embryo.roll(22.0, 32.0),
    radii: (14.0, 12.0),
    bend: 60.0,
  }

  embryo.head(origin, neck, embryo.pick(Nose.all))
  embryo.spots(body)
}
