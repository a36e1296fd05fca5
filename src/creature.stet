// Grows creatures until one can be cut out and hung.
import random { Rng }
import vectors { vec2 }
import ./anatomy { Plan }
import ./brush { Brush }
import ./cut
import ./eyes { Eye, Punch }
import ./gaps { Trail }
import ./grid { Grid }
import ./hole { Hole }
import ./outline { Outline }
import ./sketch { Marking, Sketch }

// A creature is at most 88 by 74 mm, so that six fit on a page, or on one side of a cereal box.
pub const max_width = 2000
pub const max_height = 1680

// How far a creature sticks out sideways from its hole, in millimeters. The limit keeps a stick of
// three creatures within the length of a skewer.
pub type Reach = Int where 1 <= it <= 60

pub type Creature {
  pub readonly name: Text,
  pub readonly outline: Frozen<Outline>,
  pub readonly hole: Hole,
  pub readonly reach: Reach,
  pub readonly markings: List<Marking>,

  // An eye is either here or among the markings.
  pub readonly punched_eyes: List<Eye>,

  // The pixels that the outline was traced around, and those that are left without the eyes.
  pub readonly silhouette: ProofOnly<Grid>,
  pub readonly cardboard: ProofOnly<Grid>,
}
  claim @silhouette.is_one_piece()
  claim eyes.are_punched(@punched_eyes, @silhouette, @cardboard)
  claim @hole.suits(@cardboard)
  claim not Trail.of(@outline).has_narrow_gap()
  claim spans(@hole.center.x, @reach, @reach, @outline.bounds.left, @outline.bounds.right)

// The edges `low` and `high` are at most `before` and `after` millimeters beyond the center of a
// pixel. That's halfway between edges `pixel` and `pixel + 1`, and an inch is 25.4 mm.
spec fn spans(pixel: Int, before: Int, after: Int, low: Int, high: Int) -> Bool {
  twice_center = 2 * pixel + 1
  (twice_center - 2 * low) * 254 <= 2 * before * grid.pixels_per_inch * 10
    and (2 * high - twice_center) * 254 <= 2 * after * grid.pixels_per_inch * 10
}

// What a mobile needs to know of a creature. `area` is what's left once the hole and any eyes are
// out, and `above` and `below` are how far it extends from its hole.
pub data Figure { area: Area, reach: Reach, above: VerticalReach, below: VerticalReach }
pub type Area = Int where 1 <= it <= grid.side * grid.side  // in pixels
pub type VerticalReach = Int where 0 <= it <= 91            // in millimeters, up to the grid's side

pub fn Creature.figure(self) -> Figure {
  claim result.area == hole.total_left(@cardboard, @hole.center, :area), result.reach == @reach
  claim spans(
    @hole.center.y, result.above, result.below, @outline.bounds.top, @outline.bounds.bottom,
  )

  bounds = @outline.bounds
  Figure {
    area: @hole.sums_left.area,
    reach: @reach,
    above: mm_before(@hole.center.y, bounds.top),
    below: mm_after(@hole.center.y, bounds.bottom),
  }
}

// The same seed always gives the same creatures. The body plans take turns, so that even a small
// mobile has a mix.
pub fn grow_all(seed: u64, count: Size, punch: Punch? = none) -> List<Creature> {
  claim result.size == count, every creature in result { creature.has_eyes_for(punch) }

  var plans = copy Plan.all, rng = random.new(seed)
  rng.shuffle(edit plans)

  // A dozen creatures take less time than it would to start threads for them.
  var easel = Easel.new()
  List.filled_by(count, index => {
    grow(plans[index % plans.size], random.stream(seed, index), edit easel, punch)
  })
}

// With a punch, all of its eyes are punched, and with that one. Without, none is.
spec fn Creature.has_eyes_for(self, punch: Punch?) -> Bool {
  (every eye in @punched_eyes { punch is some(size) and eye.punch == size })
    and (punch is none or every marking in @markings { marking.feature is not :eye })
}

// Where sketches are drawn, one after another.
type Easel { brush: Brush, pixels: Grid }

fn Easel.new() -> Easel { Easel { brush: Brush.new(), pixels: Grid.new() } }

fn grow(plan: Plan, genes: Rng, edit easel: Easel, punch: Punch? = none) -> Creature {
  claim result.has_eyes_for(punch)

  var rng = copy genes
  name = invent_name(edit rng)
  size = vec2(F64(max_width), F64(max_height))
  loop {
    attempt = anatomy.sketch_of(plan, edit rng).fitted(size, is_mirrored: rng.chance(0.5))

    // A sketch has to pass without the punch too. Otherwise one that only hangs with its eyes out
    // would take the place of the creature that this number has always grown.
    creature = from_sketch(name, attempt, edit easel) else continue
    diameter = punch else return creature
    if creature.with_eyes_out(diameter, edit easel.pixels) is some(punched) { return punched }
  }
}

// Returns none if the sketch is in pieces, has no spot for a hole, is too lopsided or has a gap
// that's too narrow for scissors.
fn from_sketch(name: Str, fitted: Sketch, edit easel: Easel) -> Creature? {
  claim if result is some(creature) {
    identical(creature.silhouette, easel.pixels) and creature.punched_eyes.is_empty()
  }

  easel.pixels.clear()
  easel.brush.draw(fitted, edit easel.pixels)
  path = try cut.around(edit easel.pixels)
  found = try hole.find(easel.pixels)
  outline = Outline.of(path, easel.pixels)
  reach = try reach_from(found, outline)
  if not Trail.of(outline).lets_scissors_in() { return none }
  Creature {
    name,
    outline: Frozen.of(outline),
    hole: found,
    reach,
    markings: fitted.markings,
    punched_eyes: [],
    silhouette: proof_only(easel.pixels),
    cardboard: proof_only(easel.pixels),
  }
}

// Punching the eyes moves the balance point, and may spoil the hole's rim, so the hole is found
// afresh. Returns none if an eye is too near the edge, or if what's left can't be hung.
fn Creature.with_eyes_out(self, punch: Punch, edit pixels: Grid) -> Creature? {
  proved require identical(pixels, @silhouette)
  claim if result is some(punched) {
    punched.name == @name
      and identical(punched.outline, @outline)
      and punched.punched_eyes.size == @markings.count(marking => marking.feature is :eye)
      and punched.has_eyes_for(punch)
  }

  drawn_eyes = @markings.filter(marking => marking.feature is :eye)
  punched_eyes = drawn_eyes.map(marking => Eye.at(marking.disc.center, punch))
  if not eyes.punch_out(punched_eyes, edit pixels) { return none }
  found = try hole.find(pixels)
  Creature {
    ..self,
    hole: found,
    reach: try reach_from(found, @outline),
    markings: @markings.filter(marking => marking.feature is not :eye),
    punched_eyes,
    cardboard: proof_only(pixels),
  }
}

fn reach_from(found: Hole, outline: Outline) -> Reach? {
  (x, bounds) = (found.center.x, outline.bounds)
  Reach.of(max(mm_before(x, bounds.left), mm_after(x, bounds.right)))
}

// Returns how far it is from a pixel's center back to an edge, rounded up.
fn mm_before(pixel: Int, edge: Int) -> Int { ceil_mm(2 * (pixel - edge) + 1) }

// The same, on to an edge, but with half a pixel to spare. An exact measure would accept a few more
// sketches, and so change the creatures that a number grows.
fn mm_after(pixel: Int, edge: Int) -> Int { ceil_mm(2 * (edge - pixel)) }

fn ceil_mm(half_pixels: Int) -> Int { (half_pixels * 254).ceil_div(2 * grid.pixels_per_inch * 10) }

// The stems are whole, since letters that were picked at random would sometimes spell a rude word.
const name_stems = """
  Blib Blomb Bramb Bumb Crink Dibb Dood Fizz Flemb Floof Frizz Glimm Gloop Gromb Hobb Jang Jumb Kerp
  Loll Mizz Momb Murb Nimb Nood Plimb Pudd Quibb Quop Rumb Scrimb Snarf Snooz Splink Squizz Thimb
  Tood Trund Twizz Waff Whiff Wobb Wumb Yabb Yod Zigg Zimb Zonk Zorb
  """
const name_endings = "le et o aroo ius ix y adon opus ina ump ling osaur ella ington ert"

fn invent_name(edit rng: Rng) -> Text {
  var name = ""
  for words in [name_stems, name_endings] {
    choices = words.words().list()
    name.add(choices[rng.below(choices.size)])
  }

  name
}
