// Words for claims about one row of the grid, taken as a list of runs. None of this is compiled.
import ./grid { side }

// The pixels `left..right` of a row.
pub spec data Run { left: Int, right: Int }

pub spec fn empty() -> Run { Run { left: side, right: side } }
pub spec fn Run.is_valid(self) -> Bool { 0 <= @left < @right <= side or self == empty() }
pub spec fn Run.has(self, x: Int) -> Bool { @left <= x < @right }

// There's a gap between them, unless one is empty.
pub spec fn are_apart(a: Run, b: Run) -> Bool {
  a == empty() or b == empty() or a.right < b.left or b.right < a.left
}

// No two runs overlap or touch.
pub spec fn are_sound(runs: [Run]) -> Bool {
  (every i in 0..runs.size { runs[i].is_valid() }) and every i in 0..runs.size {
    every j in 0..runs.size { i == j or are_apart(runs[i], runs[j]) }
  }
}

pub spec fn are_empty_from(runs: [Run], first: Int) -> Bool {
  every i in 0..runs.size { i < first or runs[i] == empty() }
}

// The runs from `first` on are where sorting would put them, so the empty ones are last.
pub spec fn are_sorted_from(runs: [Run], first: Int) -> Bool {
  every j in 0..runs.size {
    every i in 0..j { j < first or runs[i].left <= runs[j].left }
  }
}

// They're in order, though there may be empty ones in between.
pub spec fn are_in_order(runs: [Run]) -> Bool {
  every j in 0..runs.size {
    every i in 0..j { runs[i] == empty() or runs[i].left <= runs[j].left }
  }
}

pub spec fn cover(runs: [Run], x: Int) -> Bool {
  any i in 0..runs.size { runs[i].has(x) }
}

pub spec fn have_same_pixels(a: [Run], b: [Run]) -> Bool {
  every x in 0..side { cover(a, x) == cover(b, x) }
}
