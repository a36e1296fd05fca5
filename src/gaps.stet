// Says whether scissors can get into every gap of an outline. All distances are in pixels.
part proofs/gaps

import ./grid { ShortEdge, pixels_per_inch }
import ./outline { Outline, x_of, y_of }

// A gap is too narrow if a line under 1 mm long, drawn across the waste between two points of the
// cut, shuts off more than 10 mm². Only lines between pixels' corners are measured. Any other line
// shuts off no more than one of those whose ends are within a pixel of its own, so `min_mouth` has
// two pixels to spare.
const min_mouth = 25
const max_twice_waste = 10_285

// Those are the rule's sizes in millimeters, of which an inch has 25.4.
claim (min_mouth - 2) * 254 >= 10 * pixels_per_inch
claim max_twice_waste == 2 * 10 * (10 * pixels_per_inch) * (10 * pixels_per_inch) / (254 * 254)

// A pixel's corner on the cut. `swept` is the area between the cut so far and the grid's left side.
// It grows as the cut goes down, and shrinks as it goes up.
pub data TrailPoint { x: ShortEdge, y: ShortEdge, swept: i32 }

// Every pixel's corner along a cut. It starts and ends at the top, which can't be inside a gap.
pub type Trail { points: List<TrailPoint> }
  claim @points.size > 0, is_unbroken(@points)

spec fn is_unbroken(points: [TrailPoint]) -> Bool {
  every at in 1..points.size { leads_to(points[at - 1], points[at]) }
}

spec fn leads_to(from: TrailPoint, to: TrailPoint) -> Bool {
  (to.x - from.x).abs() + (to.y - from.y).abs() == 1
    and to.swept == from.swept + from.x * (to.y - from.y)
}

pub fn Trail.of(cut: Outline) -> Trail {
  (left, top) = cut.corner(0)
  var points = List<TrailPoint>(), last = TrailPoint { x: i16(left), y: i16(top), swept: 0 }
  points.reserve(32 * 1024)  // Few creatures need more, so the points are seldom moved.
  points.push(last)
  for at, step in cut.steps {
    invariant points.last() == last, is_unbroken(points)

    next = cut.steps.get(at + 1) else cut.steps[0]
    (x, y) = (ShortEdge(x_of(step)), ShortEdge(y_of(next)))
    across: i16 = if last.x < x { 1 } else { -1 }
    while last.x != x {
      last.x += across
      points.push(last)
    }

    down: i16 = if last.y < y { 1 } else { -1 }
    while last.y != y {
      last = TrailPoint { x: last.x, y: last.y + down, swept: last.swept + i32(last.x) * down }
      points.push(last)
    }
  }

  Trail { points }
}

pub spec fn Trail.has_narrow_gap(self) -> Bool {
  any to in 0..@points.size {
    any from in 0..to { is_too_narrow(@points[from], @points[to]) }
  }
}

fn is_too_narrow(from: TrailPoint, to: TrailPoint) -> Bool {
  (across, down) = (Int(to.x) - from.x, Int(to.y) - from.y)
  across * across + down * down < min_mouth * min_mouth and twice_waste(from, to) > max_twice_waste
}

// Returns twice the area that a line shuts off, from one point of a cut to a later one. The cut
// goes around waste the other way than around cardboard, so a line across cardboard gives a
// negative area. A line across waste may also clip a corner of cardboard, and take in up to 0.3 mm²
// of it. That errs toward caution, and a creature's round strokes have far less to clip.
fn twice_waste(from: TrailPoint, to: TrailPoint) -> Int {
  2 * (Int(from.swept) - to.swept) + (Int(from.x) + to.x) * (Int(to.y) - from.y)
}

pub fn Trail.lets_scissors_in(self) -> Bool {
  claim result == not @has_narrow_gap()

  whole = Stretch { first: 0, last: @points.size - 1 }
  not search(@points, whole, whole)
}

// The points `first..=last` of a trail.
data Stretch { first: Size, last: Size }

// Returns whether a line from one of `starts` to a later one of `ends` is too narrow. A trail has
// far too many lines to try them all, but the middle one usually rules out the rest.
fn search(points: [TrailPoint], starts: Stretch, ends: Stretch) -> Bool {
  proved require is_unbroken(points)
  proved require starts.first <= starts.last < points.size, ends.first <= ends.last < points.size
  claim result == any to in ends.first..=ends.last {
    any from in starts.first..=starts.last { from < to and is_too_narrow(points[from], points[to]) }
  }

  if starts.first >= ends.last { return false }

  (start, end) = ((starts.first + starts.last) / 2, (ends.first + ends.last) / 2)
  moves = (starts.last - start) + (ends.last - end)
  if moves == 0 { return is_too_narrow(points[start], points[end]) }
  if not could_narrow(points[start], points[end], moves) {
    prove every to in ends.first..=ends.last {
      every from in starts.first..=starts.last { not is_too_narrow(points[from], points[to]) }
    } by {
      narrow_line_shows(points, from, to, start, end, moves)
    }

    return false
  }

  if starts.last - starts.first >= ends.last - ends.first {
    search(points, Stretch { ..starts, last: start }, ends)
      or search(points, Stretch { ..starts, first: start + 1 }, ends)
  } else {
    search(points, starts, Stretch { ..ends, last: end })
      or search(points, starts, Stretch { ..ends, first: end + 1 })
  }
}

// Returns false if a line can't be made too narrow by moving its ends this far along the cut, in
// all. A move of one pixel changes its span by 1 at most, and twice its waste by its span at most.
inline fn could_narrow(from: TrailPoint, to: TrailPoint, moves: Int) -> Bool {
  max_span = min_mouth + moves
  span(from, to) < max_span and twice_waste(from, to) + moves * max_span > max_twice_waste
}

fn span(from: TrailPoint, to: TrailPoint) -> Int {
  max((to.x - from.x).abs(), (to.y - from.y).abs())
}
