// Why the search passes over no line that's too narrow.
part of gaps

// A line that's too narrow shows in any line whose ends are within `moves` of its own.
proof fn narrow_line_shows(
  points: [TrailPoint],
  from: Int,
  to: Int,
  start: Int,
  end: Int,
  moves: Int,
) {
  require is_unbroken(points), (start - from).abs() + (end - to).abs() <= moves
  require 0 <= from < points.size, 0 <= to < points.size
  require 0 <= start < points.size, 0 <= end < points.size
  claim if is_too_narrow(points[from], points[to]) {
    is_near_narrow(points[start], points[end], moves)
  }

  decreases moves

  if start != from {
    nearer = start + (from - start).sign()
    narrow_line_shows(points, from, to, nearer, end, moves - 1)
    one_move(points[nearer], points[start], points[end])
  } else if end != to {
    nearer = end + (to - end).sign()
    narrow_line_shows(points, from, to, start, nearer, moves - 1)
    one_move(points[nearer], points[end], points[start])  // The same goes for the other end.
  } else {
    short_line_has_short_span(points[from], points[to])
  }
}

spec fn is_near_narrow(from: TrailPoint, to: TrailPoint, moves: Int) -> Bool {
  span(from, to) < min_mouth + moves
    and twice_waste(from, to) + moves * (min_mouth + moves) > max_twice_waste
}

proof fn one_move(was: TrailPoint, now: TrailPoint, other: TrailPoint) {
  require leads_to(was, now) or leads_to(now, was)
  claim span(now, other) <= span(was, other) + 1, span(other, now) <= span(other, was) + 1
  claim twice_waste(now, other) >= twice_waste(was, other) - span(was, other)
  claim twice_waste(other, now) >= twice_waste(other, was) - span(other, was)
}

proof fn short_line_has_short_span(from: TrailPoint, to: TrailPoint) {
  claim if is_too_narrow(from, to) { span(from, to) < min_mouth }
}
