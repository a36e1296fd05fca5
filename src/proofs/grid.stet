// Why filling and sorting keep a row sound. Each lemma is about one lane of a band.
part of grid

// The run in row `y`'s lane.
spec fn lane(lefts: BandEdges, rights: BandEdges, y: Int) -> Run {
  require y >= 0

  Run { left: lefts[y % band_rows], right: rights[y % band_rows] }
}

spec fn only_changes(band: Int, before: [Layer], now: [Layer]) -> Bool {
  now.size == before.size and every y in 0..side + band_rows {
    band * band_rows <= y < (band + 1) * band_rows or row(now, y) == row(before, y)
  }
}

spec fn lower(a: Run, b: Run) -> Run {
  Run { left: min(a.left, b.left), right: min(a.right, b.right) }
}

spec fn higher(a: Run, b: Run) -> Run {
  Run { left: max(a.left, b.left), right: max(a.right, b.right) }
}

spec fn touch(a: Run, b: Run) -> Bool { a.left <= b.right and b.left <= a.right }

spec fn taking_in(new: Run, run: Run) -> Run {
  if not touch(new, run) { return new }
  Run { left: min(new.left, run.left), right: max(new.right, run.right) }
}

spec fn left_over(new: Run, run: Run) -> Run {
  if touch(new, run) { empty() } else { run }
}

spec fn put_down(stored: [Run], at: Int, run: Run) -> [Run] {
  claim result.size == stored.size
  claim every i in 0..stored.size {
    result[i] == if i == at { run } else { stored[i] }
  }

  if 0 <= at < stored.size { stored.with_item_at(at, run) } else { stored }
}

// The layers, while the runs that belong in layer `at` are held in a vector.
spec data Held { layers: List<Layer>, at: Int, lefts: BandEdges, rights: BandEdges }

spec fn Held.row(self, y: Int) -> [Run] {
  require 0 <= y < side

  put_down(row(@layers, y), @at, lane(@lefts, @rights, y))
}

// Putting two runs in order at most swaps them.
spec fn ordered(now: [Run], at: Int) -> [Run] {
  if not 0 < at < now.size { return now }
  put_down(put_down(now, at - 1, lower(now[at - 1], now[at])), at, higher(now[at - 1], now[at]))
}

proof fn ordering_keeps_pixels(now: [Run], at: Int) {
  require runs.are_sound(now)
  claim runs.are_sound(ordered(now, at)), runs.have_same_pixels(ordered(now, at), now)
}

// The job of adding a run in each lane to a band that uses `depth` of these layers.
spec data Fill { layers: List<Layer>, lefts: BandEdges, rights: BandEdges, depth: Int }

spec fn Fill.wants(self, x: Int, y: Int) -> Bool {
  require 0 <= y < side

  runs.cover(row(@layers, y), x) or lane(@lefts, @rights, y).has(x)
}

// The `new` run has taken in all that it touches in the layers before `at`.
spec fn Fill.has_reached(self, at: Int, y: Int, now: [Run], new: Run) -> Bool {
  opaque

  0 <= y < side
    and now.size == @layers.size
    and runs.are_sound(now)
    and runs.are_empty_from(now, @depth)
    and new.is_valid()
    and (every i in 0..now.size { i >= at or runs.are_apart(now[i], new) })
    and every x in 0..side { (runs.cover(now, x) or new.has(x)) == @wants(x, y) }
}

spec fn Fill.is_done(self, y: Int, now: [Run], used: Int) -> Bool {
  0 <= y < side
    and runs.are_sound(now)
    and runs.are_empty_from(now, used)
    and every x in 0..side { runs.cover(now, x) == @wants(x, y) }
}

proof fn filling_steps(fill: Fill, at: Int, y: Int, now: [Run], new: Run) {
  require 0 <= at < fill.depth <= now.size, fill.has_reached(at, y, now, new)

  spec rest = put_down(now, at, left_over(new, now[at]))
  claim fill.has_reached(at + 1, y, ordered(rest, at), taking_in(new, now[at]))

  prove fill.has_reached(at + 1, y, rest, taking_in(new, now[at]))
  ordering_keeps_pixels(rest, at)
}

proof fn filling_swaps(fill: Fill, y: Int, now: [Run], new: Run) {
  require 0 < fill.depth <= now.size, fill.has_reached(fill.depth, y, now, new)

  spec at = fill.depth - 1
  claim fill.has_reached(at + 1, y, put_down(now, at, lower(now[at], new)), higher(now[at], new))
}

// The run that's left over goes in a layer of its own, unless no lane has one.
proof fn filling_ends(fill: Fill, y: Int, now: [Run], new: Run, end: [Run], used: Int) {
  spec depth = fill.depth

  require 0 <= depth <= now.size, fill.has_reached(depth, y, now, new)
  require if used == depth {
    new.left == side and end == now
  } else {
    used == depth + 1
      and end == put_down(if depth == now.size { now + [empty()] } else { now }, depth, new)
  }

  claim fill.is_done(y, end, used)
}

// The runs up to layer `at` have been shuffled, so that the rightmost of them is there.
spec fn has_risen(before: [Run], now: [Run], at: Int) -> Bool {
  0 <= at < now.size
    and now.size == before.size
    and runs.are_sound(now)
    and runs.have_same_pixels(now, before)
    and (every i in 0..at { now[i].left <= now[at].left })
    and (every i in at + 1..now.size { now[i] == before[i] })
    and any i in 0..at + 1 { now[at] == before[i] }
}

proof fn rising_steps(before: [Run], now: [Run], at: Int) {
  require has_risen(before, now, at), at + 1 < now.size
  claim has_risen(before, ordered(now, at + 1), at + 1)
}

// The layers from `first` on are sorted.
spec fn is_sorting(before: [Run], now: [Run], used: Int, first: Int) -> Bool {
  runs.are_sound(now)
    and runs.have_same_pixels(now, before)
    and runs.are_empty_from(now, used)
    and runs.are_sorted_from(now, first)
}

spec fn is_joined(before: [Run], now: [Run], first: Int, last: Int) -> Bool {
  0 <= first < last < now.size and now.size == before.size and every i in 0..now.size {
    now[i]
      == if i == first {
        Run { left: before[first].left, right: before[last].right }
      } else if first < i <= last {
        empty()
      } else {
        before[i]
      }
  }
}

proof fn joining_keeps_pixels(before: [Run], now: [Run], first: Int, last: Int) {
  require is_joined(before, now, first, last), runs.are_sound(before), runs.are_in_order(before)
  require before[first] != empty(), before[last] != empty()
  claim runs.are_sound(now), runs.are_in_order(now)
  claim every x in 0..side {
    if runs.cover(before, x) { runs.cover(now, x) }
  }
}

// The pixel after a run's last isn't cardboard, so the run that a span starts in has all of it.
proof fn one_run_has_span(pixels: Grid, y: Int, from: Int, to: Int) {
  require 0 <= y < side, from < to

  spec all = row(pixels.layers, y)
  spec is_solid = every x in from..to { pixels.is_cardboard(x, y) }
  claim if is_solid {
    any i in 0..all.size { all[i].left <= from and to <= all[i].right }
  }

  prove every i in 0..all.size {
    if all[i].has(from) { not pixels.is_cardboard(all[i].right, y) }
  }
}
