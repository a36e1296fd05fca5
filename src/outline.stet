// The line to cut a creature out by.
import ./cut { Passage }
import ./grid { Edge, Grid, ShortEdge, side }

// A step goes straight up or down to `y`, and then level to `x`, so it makes two corners. Outlines
// have thousands of steps, and are most of what a mobile keeps in memory. Each is packed into one
// number, which vector code can work on.
pub type Step = u32

inline fn step_to(x: ShortEdge, y: Edge) -> Step { u32(x) | (u32(y) << 16) }
pub inline fn x_of(step: Step) -> u32 { step & 0xffff }
pub inline fn y_of(step: Step) -> u32 { step >> 16 }

pub data Bounds { left: Edge, top: Edge, right: Edge, bottom: Edge }

// A closed line along the edges of pixels, so that it encloses exactly the pixels that are weighed.
// It runs clockwise, and its first step follows on from its last.
pub type Outline { pub readonly steps: List<Step>, pub readonly bounds: Bounds }

// `silhouette` is the grid as `cut.around` left it.
pub simd fn Outline.of(passages: [Passage], silhouette: Grid) -> Outline {
  var steps = List.filled(passages.sum(passage => passage.bottom - passage.top) + lanes, u32(0))
  var count: Size = 0, x = silhouette.layers[0].lefts[passages[0].top]
  for Passage { top, bottom, layer, way } in passages {
    // A row only makes a step if it moves the cut sideways.
    match way {
      :down => {
        rights = silhouette.layers[layer].rights[..]
        steps[count] = step_to(rights[top], top)
        count += Int(rights[top] != x)
        for y in top + 1..bottom by lanes {
          count += keep_moves(
            rights[y - 1..],
            rights[y..],
            y,
            bottom - y,
            downward,
            edit steps[count..],
          )
        }

        x = rights[bottom - 1]
      }
      :up => {
        lefts = silhouette.layers[layer].lefts[..]
        steps[count] = step_to(lefts[bottom - 1], bottom)
        count += Int(lefts[bottom - 1] != x)
        for done in 0..bottom - top - 1 by lanes {
          y = max(bottom - done - lanes, top + 1)
          count += keep_moves(
            lefts[y..],
            lefts[y - 1..],
            y,
            bottom - done - y,
            upward,
            edit steps[count..],
          )
        }

        x = lefts[top]
      }
    }
  }

  var left: u32 = side, right: u32 = 0, bottom: u32 = 0
  for step in steps[..count] {
    (left, right, bottom) = (min(left, x_of(step)), max(right, x_of(step)), max(bottom, y_of(step)))
  }

  Outline {
    steps: copy steps[..count],
    bounds: Bounds { left, top: passages[0].top, right, bottom },
  }
}

const lanes = 8
type Lane = u8 where it < lanes

// For each mask of lanes, the lanes that are in it, in the order that the cut comes to them.
type Orders = [[Lane; lanes]; 1 << lanes]
const downward = orders(k => k)
const upward = orders(k => lanes - 1 - k)

fn orders(lane_at: fn(Int) -> Int) -> Orders {
  var all: Orders = [[0; lanes]; 1 << lanes]
  for mask in 0..1 << lanes {
    found = List.filled_by(lanes, lane_at).filter(lane => ((mask >> lane) & 1) == 1)
    for at, lane in found { all[mask][at] = u8(lane) }
  }

  all
}

// Lane k has the cut going from `from[k]` to `to[k]` along edge `y + k`. This stores the steps of
// those that move, among the first `count` lanes, and returns how many there are.
inline fn keep_moves(
  from: [ShortEdge],
  to: [ShortEdge],
  y: Edge,
  count: Int,
  order: Orders,
  edit steps: [Step],
) -> Int {
  require from.size >= lanes, to.size >= lanes, steps.size >= lanes

  var moves: u8 = 0, found = [u32(0); lanes]
  for k in 0..lanes {
    moves |= if from[k] != to[k] { u8(1) << k } else { 0 }
  }

  for k in 0..lanes { found[k] = step_to(to[k], y) + (u32(k) << 16) }
  moves &= u8((1 << min(count, lanes)) - 1)
  for k in 0..lanes { steps[k] = found[Int(order[Int(moves)][k])] }
  moves.count_ones()
}

pub inline fn Outline.corner_count(self) -> Int { 2 * @steps.size }

// The sides between corners are level and upright in turn, starting with a level one.
pub inline fn Outline.corner(self, index: Size) -> (Edge, Edge) {
  require index < @corner_count()

  x_from = if index == 0 { @steps.size - 1 } else { (index - 1) / 2 }
  (x_of(@steps[x_from]), y_of(@steps[index / 2]))
}
