// The line to cut a creature out by.
import ./cut { Leg }
import ./grid { Edge, Grid, ShortEdge, side }

// A step goes straight up or down to `y`, and then level to `x`, so it makes two corners. Outlines
// have thousands of steps, and are most of what a mobile keeps in memory.
pub data Step { x: ShortEdge, y: ShortEdge }

pub data Bounds { left: Edge, top: Edge, right: Edge, bottom: Edge }

// A closed line along the edges of pixels, so that it encloses exactly the pixels that are weighed.
// It runs clockwise, and its first step follows on from its last.
pub type Outline { pub readonly steps: List<Step>, pub readonly bounds: Bounds }

// `silhouette` is the grid as `cut.around` left it.
pub simd fn Outline.of(legs: [Leg], silhouette: Grid) -> Outline {
  var steps = List.filled(legs.sum(leg => leg.bottom - leg.top), Step { x: 0, y: 0 })
  var count = 0, x = silhouette.layers[0].lefts[legs[0].top]
  var left: ShortEdge = side, right: ShortEdge = 0, bottom: Edge = 0
  for leg in legs {
    // Every row writes a step, but it's only kept if it moves, which a branch would often miss.
    layer = silhouette.layers[leg.layer]
    match leg.way {
      :down => {
        for y in leg.top..leg.bottom {
          steps[count] = Step { x: layer.rights[y], y: i16(y) }
          count += Int(layer.rights[y] != x)
          x = layer.rights[y]
        }

        for y in leg.top..leg.bottom { right = max(right, layer.rights[y]) }
      }
      :up => {
        for y in reverse leg.top..leg.bottom {
          steps[count] = Step { x: layer.lefts[y], y: i16(y + 1) }
          count += Int(layer.lefts[y] != x)
          x = layer.lefts[y]
        }

        for y in leg.top..leg.bottom { left = min(left, layer.lefts[y]) }
      }
    }

    bottom = max(bottom, leg.bottom)
  }

  Outline { steps: copy steps[..count], bounds: Bounds { left, top: legs[0].top, right, bottom } }
}

pub inline fn Outline.corner_count(self) -> Int { 2 * @steps.size }

// The sides between corners are level and upright in turn, starting with a level one.
pub inline fn Outline.corner(self, index: Size) -> (Edge, Edge) {
  require index < @corner_count()

  x_from = if index == 0 { @steps.size - 1 } else { (index - 1) / 2 }
  (@steps[x_from].x, @steps[index / 2].y)
}
