// No creature is known to balance inside an eye, so the scripts in test/ only meet spots.
test "an eye keeps a cross out as far as it's printed, whether it's drawn or punched" (
  seed: u64,
  punch: Punch?,
) {
  beast = creature.grow_all(seed, 1, punch)[0]
  drawn = beast.markings.filter(marking => marking.feature is :eye).map(marking => marking.disc)
  punched = beast.punched_eyes.map(eye => Disc {
    center: vec2(F64(eye.center.x) + 0.5, F64(eye.center.y) + 0.5),
    radius: F64(eye.punch) / 2.0 * 576.0 / 25.4,
  })

  expect not (drawn + punched).is_empty()
  for Disc { center, radius } in drawn + punched {
    for way in [vec2(1.0, 0.0), vec2(-1.0, 0.0), vec2(0.0, 1.0), vec2(0.6, -0.8)] {
      expect is_in_spot_or_eye(beast, center + way * (radius - 0.1))
    }

    // Spots are lower down, so there's none just above an eye.
    expect not is_in_spot_or_eye(beast, center - vec2(0.0, radius + 0.1))
  }
}
