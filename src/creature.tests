import ./grid { Pixel }
import ./helpers { corners_of, disc_at, expect_good_hole, fitted_sketch }
import ./plain
import ./sketch { Disc }

test "a creature of any plan is one piece with a good hole" {
  var easel = Easel.new()
  creature = grow(each(Plan.all), random.new(each(0..3)), edit easel)
  silhouette = plain.inside(corners_of(creature.outline))
  expect plain.is_connected(silhouette)
  expect_good_hole(silhouette, creature.hole)

  bounds = creature.outline.bounds
  expect bounds.right <= max_width and bounds.bottom <= max_height
}

test "a figure has room for every pixel, and less than a millimeter more" (seed: u64, plan: Plan) {
  var easel = Easel.new()
  creature = grow(plan, random.new(seed), edit easel)
  Pixel { x, y } = creature.hole.center

  // These are in half pixels, from the hole's center. The right and the bottom get one to spare.
  var reach = 0, above = 0, below = 0
  for layer in easel.pixels.layers {
    for row in 0..grid.side {
      if layer.lefts[row] == grid.no_run { continue }
      reach = max(reach, max(2 * (x - layer.lefts[row]) + 1, 2 * (layer.rights[row] - x)))
      (above, below) = (max(above, 2 * (y - row) + 1), max(below, 2 * (row + 1 - y)))
    }
  }

  figure = creature.figure()
  for (halves, mm) in [
    (reach, Int(figure.reach)),
    (above, Int(figure.above)),
    (below, Int(figure.below)),
  ] {
    expect F64(mm - 1) < F64(halves) / 2.0 * 25.4 / 576.0 <= F64(mm)
  }
}

// A Creature can't be compared whole, since only proofs can read its silhouette.
fn are_alike(a: Creature, b: Creature) -> Bool {
  (a.name, a.outline, a.hole, a.reach, a.markings)
    == (b.name, b.outline, b.hole, b.reach, b.markings)
}

test "a seed repeats its creatures, and no two are alike" {
  creatures = grow_all(7, 7)
  for at, again in grow_all(7, 7) { expect are_alike(again, creatures[at]) }
  areas = (creatures + grow_all(8, 7)).map(creature => creature.hole.sums_left.area)
  expect Set.of(areas).size == 14
}

fn blob_from(fitted: Sketch) -> Creature? {
  var easel = Easel.new()
  from_sketch("Blob", fitted, edit easel)
}

fn is_kept(strokes: List<List<Disc>>) -> Bool { blob_from(Sketch { strokes }) is not none }

test "sketches that are in pieces, too thin or too lopsided are refused" {
  body = disc_at(450.0, 450.0, 400.0)
  expect is_kept([[body]])
  expect not is_kept([[body], [disc_at(1000.0, 1000.0, 50.0)]])
  expect not is_kept([[disc_at(200.0, 200.0, 100.0), disc_at(200.0, 1500.0, 100.0)]])
  expect not is_kept([[body], [disc_at(450.0, 450.0, 20.0), disc_at(1980.0, 450.0, 20.0)]])
}

test "a tail may end 1,360 pixels from the hole's column, on either side, and no further" {
  (middle, way) = each((450, 1), (1550, -1))
  var lengths = Set<Int>()
  for out in 1408..1422 {
    tip = middle + way * out
    tail = [disc_at(F64(middle), 450.0, 20.0), disc_at(F64(tip), 450.0, 20.0)]
    strokes: List<List<Disc>> = [[disc_at(F64(middle), 450.0, 400.0)], tail]
    found = hole.find(helpers.draw(Sketch { strokes })) else panic("the body has room for a hole")
    length = (tip - found.center.x).abs() + 20
    expect is_kept(strokes) == (length <= 1360)
    lengths.add(length)
  }

  expect lengths.has(1360) and lengths.has(1361)
}

test "a sketch is refused if a limb all but touches its body, whichever way it points" {
  body = disc_at(900.0, 800.0, 400.0)
  angle = F64(each(0..12)) * 0.53
  (gap, is_wide) = each((3.0, false), (22.0, false), (27.0, true))

  // The limb goes out from the body, along it, and back in, to end `gap` pixels away.
  limb = [(0.0, 400.0), (0.0, 650.0), (0.6, 650.0), (0.6, 440.0 + gap)].map(((turn, out)) => {
    disc_at(900.0 + out * (angle + turn).cos(), 800.0 + out * (angle + turn).sin(), 40.0)
  })

  expect is_kept([[body], limb]) == is_wide
}

test "a disc's figure is measured from its hole" {
  // It's two inches across, and its hole is a little over 5 mm from the top.
  blob = blob_from(Sketch { strokes: [[disc_at(700.5, 800.0, 576.0)]] }) else panic("a disc hangs")
  expect blob.figure() == Figure { area: blob.hole.sums_left.area, reach: 26, above: 6, below: 46 }
}

test "every plan often gives a creature, so regrowing soon ends" {
  set_time_limit(120s)
  plan = each(Plan.all)
  var rng = random.new(1), kept = 0
  for _ in 0..20 {
    kept += Int(blob_from(fitted_sketch(plan, edit rng)) is not none)
  }

  expect kept >= 5
}

test "sketches on one easel are cut and hung as the plain methods would" (seed: u64, plan: Plan) {
  var rng = random.new(seed), easel = Easel.new()
  for _ in 0..3 {
    attempt = fitted_sketch(plan, edit rng)
    found = from_sketch("Blob", attempt, edit easel)
    piece = plain.cut_around(plain.draw(attempt)) else panic("every part is attached")
    expect plain.Bitmap.of(easel.pixels) == piece.silhouette
    if found is some(creature) {
      expect corners_of(creature.outline) == piece.corners
      center = creature.hole.center
      expect plain.highest_rim(piece.silhouette, center.x, center.y) == center.y
    }
  }
}

test "with its eyes punched, a creature of any plan is one piece with a good hole" {
  var easel = Easel.new()
  (plan, punch) = (each(Plan.all), each(3, 6))
  creature = grow(plan, random.new(u64(punch)), edit easel, punch)
  expect creature.punched_eyes.size == if plan is :drifter { 2 } else { 1 }

  silhouette = plain.inside(corners_of(creature.outline))
  cardboard = plain.punch_out(creature.punched_eyes, silhouette) else panic("every eye has a rim")
  expect plain.is_connected(cardboard)
  expect_good_hole(cardboard, creature.hole)
}

test "a punch keeps every name, and nearly every creature with its eyes where they were" {
  punch: Punch = each(3..=6)
  drawn = grow_all(1, 350)
  var regrown = 0
  for at, punched in grow_all(1, 350, punch) {
    expect punched.name == drawn[at].name
    if punched.outline != drawn[at].outline {
      regrown += 1
      continue
    }

    markings = drawn[at].markings
    expect punched.markings == markings.filter(marking => marking.feature != :eye)
    expect punched.punched_eyes.size == markings.size - punched.markings.size
    for index, eye in markings.filter(marking => marking.feature == :eye) {
      Pixel { x, y } = punched.punched_eyes[index].center
      expect (eye.disc.center - vec2(F64(x) + 0.5, F64(y) + 0.5)).length() < 0.71
    }
  }

  expect regrown <= 10
}

test "a creature is only regrown if it can't take the punch" {
  var easel = Easel.new(), regrown = 0
  for seed in 0..700 {
    (plan, genes) = (Plan.all[seed % Plan.all.size], random.new(u64(seed)))
    drawn = grow(plan, genes, edit easel)
    can_take_it = drawn.with_eyes_out(6, edit easel.pixels) is not none
    expect (grow(plan, genes, edit easel, 6).outline == drawn.outline) == can_take_it
    regrown += Int(not can_take_it)
  }

  expect regrown > 0
}

fn punched_blob(strokes: List<List<Disc>>, eye: Disc) -> Creature? {
  var easel = Easel.new()
  fitted = Sketch { strokes, markings: [Marking { feature: :eye, disc: eye }] }
  blob = from_sketch("Blob", fitted, edit easel) else panic("it hangs without the punch")
  blob.with_eyes_out(6, edit easel.pixels)
}

fn hole_in_disc(eye_x: F64, eye_y: F64) -> Pixel? {
  punched_blob([[disc_at(700.5, 800.0, 576.0)]], disc_at(eye_x, eye_y, 50.0))?.hole.center
}

test "the hole moves away from an eye's side, and below an eye that's in its way" {
  expect hole_in_disc(700.5, 1200.0) == Pixel { x: 700, y: 339 }
  expect hole_in_disc(1100.0, 800.0) == Pixel { x: 694, y: 339 }
  expect hole_in_disc(700.5, 400.0) == Pixel { x: 700, y: 584 }
}

test "a creature can't take the punch if an eye is at its edge, or leaves no spot for the hole" {
  expect hole_in_disc(1190.0, 800.0) is none
  expect hole_in_disc(700.5, 480.0) is none
}

test "a creature can't take the punch if its hole would move too far from its tail" {
  tail = [disc_at(450.0, 450.0, 20.0), disc_at(1854.0, 450.0, 20.0)]
  strokes: List<List<Disc>> = [[disc_at(450.0, 450.0, 400.0)], tail]
  expect punched_blob(strokes, disc_at(250.0, 450.0, 50.0)) is not none
  expect punched_blob(strokes, disc_at(750.0, 450.0, 50.0)) is none
}
