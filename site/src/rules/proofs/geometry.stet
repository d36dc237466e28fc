// Why the five tests in `Segment.clears` settle it for every pair of points on two segments.
//
// Picture the pairs as a square, with `s` across it and `t` up it. Each edge of the square holds
// the pairs that use one end of a segment. From any close pair, we can slide toward the pair at
// which the two whole lines meet, and the points only get closer. Either we arrive, and the
// segments cross, or we reach an edge first, and one of the four ends is close.
part of geometry

proof fn five_tests_are_exact(a: Segment, b: Segment, gap: Distance) {
  claim are_apart(a, b, gap) == not (crosses(a, b) or has_close_end(a, b, gap))

  if crosses(a, b) {
    meeting_is_a_point(a, b)
    prove is_close_pair(a, b, gap, meeting(a, b))
  } else if has_close_end(a, b, gap) {
    close_end_gives_pair(a, b, gap)
  } else {
    prove every pair: Pair { not is_close_pair(a, b, gap, pair) } by {
      if is_close_pair(a, b, gap, pair) { close_pair_gives_end(a, b, gap, pair) }
    }
  }
}

spec fn has_close_end(a: Segment, b: Segment, gap: Distance) -> Bool {
  a.from.is_within(gap, b)
    or a.to.is_within(gap, b)
    or b.from.is_within(gap, a)
    or b.to.is_within(gap, a)
}

spec fn squared(x: Int, y: Int) -> Int { x * x + y * y }

// One point and a segment.

// The point is at most `gap` from the place that's `t / whole` of the way along the segment.
pub spec fn is_close_at(point: Point, line: Segment, gap: Int, t: Int, whole: Int) -> Bool {
  dx = whole * (point.x - line.from.x) - t * (line.to.x - line.from.x)
  dy = whole * (point.y - line.from.y) - t * (line.to.y - line.from.y)
  whole > 0 and 0 <= t <= whole and squared(dx, dy) <= gap * gap * whole * whole
}

// The fraction of the way along the segment that's nearest to the point.
spec fn nearest(point: Point, line: Segment) -> (Int, Int) {
  v = offset(line.from, line.to)
  along = dot(offset(line.from, point), v)
  if along <= 0 { (0, 1) } else if along >= dot(v, v) { (1, 1) } else { (along, dot(v, v)) }
}

proof fn nearest_is_close(point: Point, line: Segment, gap: Distance) {
  require point.is_within(gap, line)
  claim is_close_at(point, line, gap, nearest(point, line).0, nearest(point, line).1)

  (w, v) = (offset(line.from, point), offset(line.from, line.to))
  if 0 < dot(w, v) < dot(v, v) {
    foot_is_close(w.x, w.y, v.x, v.y, gap)
    close_by_offsets(point, line, gap, w.x, w.y, v.x, v.y, dot(w, v), dot(v, v))
  }
}

proof fn close_by_offsets(
  point: Point,
  line: Segment,
  gap: Int,
  wx: Int,
  wy: Int,
  vx: Int,
  vy: Int,
  t: Int,
  whole: Int,
) {
  require wx == point.x - line.from.x, wy == point.y - line.from.y
  require vx == line.to.x - line.from.x, vy == line.to.y - line.from.y
  require 0 < t < whole,
    squared(whole * wx - t * vx, whole * wy - t * vy) <= gap * gap * whole * whole
  claim is_close_at(point, line, gap, t, whole)
}

proof fn foot_is_close(wx: Int, wy: Int, vx: Int, vy: Int, gap: Int) {
  spec (along, across, whole) = (wx * vx + wy * vy, wx * vy - wy * vx, squared(vx, vy))

  require across * across <= gap * gap * whole

  claim squared(whole * wx - along * vx, whole * wy - along * vy) <= gap * gap * whole * whole

  prove squared(whole * wx - along * vx, whole * wy - along * vy) == across * across * whole
}

proof fn close_is_within(point: Point, line: Segment, gap: Distance, t: Int, whole: Int) {
  require is_close_at(point, line, gap, t, whole)
  claim point.is_within(gap, line)

  (w, v) = (offset(line.from, point), offset(line.from, line.to))
  if dot(w, v) <= 0 {
    end_is_nearest(w.x, w.y, v.x, v.y, gap, t, whole)
  } else if dot(w, v) >= dot(v, v) {
    end_is_nearest(w.x - v.x, w.y - v.y, -v.x, -v.y, gap, whole - t, whole)
  } else {
    foot_is_nearest(w.x, w.y, v.x, v.y, gap, t, whole)
  }
}

proof fn end_is_nearest(wx: Int, wy: Int, vx: Int, vy: Int, gap: Int, t: Int, whole: Int) {
  require whole > 0, t >= 0, wx * vx + wy * vy <= 0
  require squared(whole * wx - t * vx, whole * wy - t * vy) <= gap * gap * whole * whole
  claim squared(wx, wy) <= gap * gap
}

proof fn foot_is_nearest(wx: Int, wy: Int, vx: Int, vy: Int, gap: Int, t: Int, whole: Int) {
  spec (dx, dy, across) = (whole * wx - t * vx, whole * wy - t * vy, wx * vy - wy * vx)

  require whole > 0, squared(dx, dy) <= gap * gap * whole * whole

  claim across * across <= gap * gap * squared(vx, vy)

  cross_is_bounded(dx, dy, vx, vy)
  mul_monotonic(squared(dx, dy), gap * gap * whole * whole, squared(vx, vy))
}

proof fn cross_is_bounded(ax: Int, ay: Int, cx: Int, cy: Int) {
  claim (ax * cy - ay * cx) * (ax * cy - ay * cx) <= squared(ax, ay) * squared(cx, cy)

  square_is_nonnegative(ax * cx + ay * cy)
}

proof fn square_is_nonnegative(n: Int) { claim n * n >= 0 }

// Two segments.

proof fn close_end_gives_pair(a: Segment, b: Segment, gap: Distance) {
  require has_close_end(a, b, gap)
  claim not are_apart(a, b, gap)

  if a.from.is_within(gap, b) {
    nearest_is_close(a.from, b, gap)
    (t, whole) = nearest(a.from, b)
    edge_pair(a, b, gap, Pair { s: 0, t, whole })
  } else if a.to.is_within(gap, b) {
    nearest_is_close(a.to, b, gap)
    (t, whole) = nearest(a.to, b)
    edge_pair(a, b, gap, Pair { s: whole, t, whole })
  } else if b.from.is_within(gap, a) {
    nearest_is_close(b.from, a, gap)
    (s, whole) = nearest(b.from, a)
    edge_pair(a, b, gap, Pair { s, t: 0, whole })
  } else {
    nearest_is_close(b.to, a, gap)
    (s, whole) = nearest(b.to, a)
    edge_pair(a, b, gap, Pair { s, t: whole, whole })
  }
}

// A pair on an edge of the square is an end of one segment and a place on the other.
proof fn edge_pair(a: Segment, b: Segment, gap: Int, pair: Pair) {
  spec is_close = is_close_pair(a, b, gap, pair)
  claim if pair.s == 0 { is_close == is_close_at(a.from, b, gap, pair.t, pair.whole) }
  claim if pair.s == pair.whole { is_close == is_close_at(a.to, b, gap, pair.t, pair.whole) }
  claim if pair.t == 0 { is_close == is_close_at(b.from, a, gap, pair.s, pair.whole) }
  claim if pair.t == pair.whole { is_close == is_close_at(b.to, a, gap, pair.s, pair.whole) }
}

spec fn apart_x(a: Segment, b: Segment, pair: Pair) -> Int {
  pair.whole * (a.from.x - b.from.x) + pair.s * (a.to.x - a.from.x) - pair.t * (b.to.x - b.from.x)
}

spec fn apart_y(a: Segment, b: Segment, pair: Pair) -> Int {
  pair.whole * (a.from.y - b.from.y) + pair.s * (a.to.y - a.from.y) - pair.t * (b.to.y - b.from.y)
}

// Where the two whole lines meet. For parallel lines its `whole` is 0, and it's a direction in
// which both points can slide together.
spec fn meeting(a: Segment, b: Segment) -> Pair {
  (u, v, apart) = (offset(a.from, a.to), offset(b.from, b.to), offset(a.from, b.from))
  (s, t, whole) = (cross(apart, v), cross(apart, u), cross(u, v))
  if whole > 0 { return Pair { s, t, whole } }
  if whole < 0 { return Pair { s: -s, t: -t, whole: -whole } }
  if u.x != 0 or v.x != 0 { return Pair { s: v.x, t: u.x, whole: 0 } }
  if u.y != 0 or v.y != 0 { return Pair { s: v.y, t: u.y, whole: 0 } }
  Pair { s: 1, t: 0, whole: 0 }
}

spec fn is_in_square(pair: Pair) -> Bool { 0 <= pair.s <= pair.whole and 0 <= pair.t <= pair.whole }

spec fn is_on_edge(pair: Pair) -> Bool {
  pair.s == 0 or pair.s == pair.whole or pair.t == 0 or pair.t == pair.whole
}

proof fn meeting_is_a_point(a: Segment, b: Segment) {
  claim apart_x(a, b, meeting(a, b)) == 0 and apart_y(a, b, meeting(a, b)) == 0
  claim meeting(a, b).whole >= 0
  claim is_in_square(meeting(a, b)) == crosses(a, b)
  claim if crosses(a, b) { meeting(a, b).whole > 0 }
}

// How far a slide has gone: `keep` parts of where it began, to `move` parts of where it's heading.
spec data Mix { keep: Int, move: Int }

spec fn mixed(from: Int, to: Int, mix: Mix) -> Int { mix.keep * from + mix.move * to }

spec fn slid(from: Pair, to: Pair, mix: Mix) -> Pair {
  Pair {
    s: mixed(from.s, to.s, mix),
    t: mixed(from.t, to.t, mix),
    whole: mixed(from.whole, to.whole, mix),
  }
}

// Cuts a slide short if the room that's left before one edge, which goes from `from` to `to`, would
// run out.
spec fn stopped(mix: Mix, from: Int, to: Int) -> Mix {
  if mixed(from, to, mix) < 0 { Mix { keep: -to, move: from } } else { mix }
}

// Stopping for one edge doesn't take a slide past another.
proof fn stopping_keeps_room(mix: Mix, from: Int, to: Int, other_from: Int, other_to: Int) {
  require mix.keep >= 0,
    mix.move >= 0,
    from >= 0,
    other_from >= 0,
    mixed(other_from, other_to, mix) >= 0
  claim mixed(other_from, other_to, stopped(mix, from, to)) >= 0

  if mixed(from, to, mix) < 0 { mul_nonnegative(-mixed(from, to, mix), other_from) }
}

proof fn stopping_is_at_edge(mix: Mix, from: Int, to: Int) {
  require mix.keep >= 0, mix.move >= 0, from >= 0

  spec after = stopped(mix, from, to)
  claim if mixed(from, to, mix) < 0 {
    after.keep > 0 and after.move >= 0 and mixed(from, to, after) == 0
  }
}

spec fn first_edge(from: Pair, to: Pair) -> Mix {
  left = stopped(Mix { keep: 0, move: 1 }, from.s, to.s)
  right = stopped(left, from.whole - from.s, to.whole - to.s)
  bottom = stopped(right, from.t, to.t)
  stopped(bottom, from.whole - from.t, to.whole - to.t)
}

proof fn slide_reaches_edge(from: Pair, to: Pair) {
  require is_in_square(from), not is_in_square(to)

  spec mix = first_edge(from, to)
  claim mix.keep > 0 and mix.move >= 0
  claim is_in_square(slid(from, to, mix)) and is_on_edge(slid(from, to, mix))

  // Take the four edges in turn. Each stop lands on its own edge, and stays inside the earlier
  // ones.
  (from_right, to_right) = (from.whole - from.s, to.whole - to.s)
  (from_top, to_top) = (from.whole - from.t, to.whole - to.t)
  start = Mix { keep: 0, move: 1 }
  stopping_is_at_edge(start, from.s, to.s)
  left = stopped(start, from.s, to.s)
  stopping_is_at_edge(left, from_right, to_right)
  stopping_keeps_room(left, from_right, to_right, from.s, to.s)
  right = stopped(left, from_right, to_right)
  stopping_is_at_edge(right, from.t, to.t)
  stopping_keeps_room(right, from.t, to.t, from.s, to.s)
  stopping_keeps_room(right, from.t, to.t, from_right, to_right)
  bottom = stopped(right, from.t, to.t)
  stopping_is_at_edge(bottom, from_top, to_top)
  stopping_keeps_room(bottom, from_top, to_top, from.s, to.s)
  stopping_keeps_room(bottom, from_top, to_top, from_right, to_right)
  stopping_keeps_room(bottom, from_top, to_top, from.t, to.t)
}

proof fn sliding_stays_close(a: Segment, b: Segment, gap: Int, from: Pair, to: Pair, mix: Mix) {
  require is_close_pair(a, b, gap, from), mix.keep > 0, mix.move >= 0
  require apart_x(a, b, to) == 0, apart_y(a, b, to) == 0, to.whole >= 0
  require is_in_square(slid(from, to, mix))
  claim is_close_pair(a, b, gap, slid(from, to, mix))

  after = slid(from, to, mix)
  shrinking_stays_close(
    apart_x(a, b, from),
    apart_y(a, b, from),
    gap,
    from.whole,
    mix.keep,
    apart_x(a, b, after),
    apart_y(a, b, after),
    after.whole,
  )
}

proof fn shrinking_stays_close(
  x: Int,
  y: Int,
  gap: Int,
  whole: Int,
  scale: Int,
  new_x: Int,
  new_y: Int,
  new_whole: Int,
) {
  require whole > 0, scale > 0, squared(x, y) <= gap * gap * whole * whole
  require new_x == scale * x, new_y == scale * y, new_whole >= scale * whole
  claim new_whole > 0 and squared(new_x, new_y) <= gap * gap * new_whole * new_whole

  mul_monotonic(squared(x, y), gap * gap * whole * whole, scale * scale)
  prove (scale * whole) * (scale * whole) <= new_whole * new_whole
}

proof fn close_pair_gives_end(a: Segment, b: Segment, gap: Distance, pair: Pair) {
  require is_close_pair(a, b, gap, pair), not crosses(a, b)
  claim has_close_end(a, b, gap)

  // The segments don't cross, so their meeting is outside the square, and the slide stops at an
  // edge.
  meeting_is_a_point(a, b)
  slide_reaches_edge(pair, meeting(a, b))
  mix = first_edge(pair, meeting(a, b))
  sliding_stays_close(a, b, gap, pair, meeting(a, b), mix)
  edge_pair_gives_end(a, b, gap, slid(pair, meeting(a, b), mix))
}

proof fn edge_pair_gives_end(a: Segment, b: Segment, gap: Distance, pair: Pair) {
  require is_close_pair(a, b, gap, pair), is_on_edge(pair)
  claim has_close_end(a, b, gap)

  // Each edge of the square stands for one of the four ends.
  edge_pair(a, b, gap, pair)
  if pair.s == 0 { close_is_within(a.from, b, gap, pair.t, pair.whole) }
  if pair.s == pair.whole { close_is_within(a.to, b, gap, pair.t, pair.whole) }
  if pair.t == 0 { close_is_within(b.from, a, gap, pair.s, pair.whole) }
  if pair.t == pair.whole { close_is_within(b.to, a, gap, pair.s, pair.whole) }
}
