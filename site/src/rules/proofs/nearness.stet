// What the search needs to know about points that are near a stone, or near one another.
part of geometry

// A point that's within `gap` of a segment is within `gap` of the box around it.
pub proof fn within_is_near(point: Point, line: Segment, gap: Distance) {
  require point.is_within(gap, line)
  claim min(line.from.x, line.to.x) - gap <= point.x <= max(line.from.x, line.to.x) + gap
  claim min(line.from.y, line.to.y) - gap <= point.y <= max(line.from.y, line.to.y) + gap

  nearest_is_close(point, line, gap)
  (t, whole) = nearest(point, line)
  dx = whole * (point.x - line.from.x) - t * (line.to.x - line.from.x)
  dy = whole * (point.y - line.from.y) - t * (line.to.y - line.from.y)
  side_is_shorter(dx, dy, gap * whole)
  side_is_shorter(dy, dx, gap * whole)
}

proof fn side_is_shorter(x: Int, y: Int, length: Int) {
  require length >= 0, squared(x, y) <= length * length
  claim -length <= x <= length
}

// If both ends of a short step have a centimeter to spare, then all of it is clear.
pub proof fn short_step_clears(step: Segment, line: Segment, gap: Distance) {
  require 25 <= gap < 4000,
    -10 <= step.to.x - step.from.x <= 10,
    -10 <= step.to.y - step.from.y <= 10
  require not step.from.is_within(gap + 1, line), not step.to.is_within(gap + 1, line)
  claim are_apart(step, line, gap)

  prove every pair: Pair { not is_close_pair(step, line, gap, pair) } by {
    if is_close_pair(step, line, gap, pair) { an_end_is_close(step, line, gap, pair) }
  }
}

proof fn an_end_is_close(step: Segment, line: Segment, gap: Distance, pair: Pair) {
  require 25 <= gap < 4000,
    -10 <= step.to.x - step.from.x <= 10,
    -10 <= step.to.y - step.from.y <= 10
  require is_close_pair(step, line, gap, pair)
  claim step.from.is_within(gap + 1, line) or step.to.is_within(gap + 1, line)

  Pair { s, t, whole } = pair
  (x, y) = (apart_x(step, line, pair), apart_y(step, line, pair))
  (ux, uy) = (step.to.x - step.from.x, step.to.y - step.from.y)
  one_end_is_nearer(x, y, ux, uy, gap, s, whole)
  limit = (gap + 1) * (gap + 1) * whole * whole
  if squared(x - s * ux, y - s * uy) <= limit {
    close_is_within(step.from, line, gap + 1, t, whole)
  } else {
    close_is_within(step.to, line, gap + 1, t, whole)
  }
}

// If a point that's `s / whole` of the way along a step is close, then one end is nearly as close.
proof fn one_end_is_nearer(x: Int, y: Int, ux: Int, uy: Int, gap: Int, s: Int, whole: Int) {
  spec limit = (gap + 1) * (gap + 1) * whole * whole
  spec rest = whole - s
  spec (first, last) = (squared(x - s * ux, y - s * uy), squared(x + rest * ux, y + rest * uy))

  require gap >= 25, -10 <= ux <= 10, -10 <= uy <= 10, whole > 0, 0 <= s <= whole
  require squared(x, y) <= gap * gap * whole * whole

  claim first <= limit or last <= limit

  bulge = s * rest * squared(ux, uy)

  // A weighted mean of the ends' squared distances is the point's own, plus a small bulge.
  prove rest * first + s * last == whole * (squared(x, y) + bulge)
  bulge_is_small(s, rest, ux, uy)
  mean_has_one_below(first, last, rest, s, squared(x, y) + bulge)
}

proof fn bulge_is_small(a: Int, b: Int, ux: Int, uy: Int) {
  require a >= 0, b >= 0, -10 <= ux <= 10, -10 <= uy <= 10
  claim a * b * squared(ux, uy) <= 50 * (a + b) * (a + b)
}

proof fn mean_has_one_below(x: Int, y: Int, x_weight: Int, y_weight: Int, mean: Int) {
  require x_weight >= 0, y_weight >= 0, x_weight + y_weight > 0
  require x_weight * x + y_weight * y == (x_weight + y_weight) * mean
  claim x <= mean or y <= mean
}

// A point that's beside a leg has all of the leg's room, less its own distance from the leg.
pub proof fn beside_is_clear(
  point: Point,
  leg: Segment,
  aside: Distance,
  s: Int,
  paces: Int,
  line: Segment,
  gap: Distance,
) {
  require is_close_at(point, leg, aside, s, paces), are_apart(leg, line, gap + aside)
  claim not point.is_within(gap, line)

  if point.is_within(gap, line) {
    nearest_is_close(point, line, gap)
    (t, whole) = nearest(point, line)
    close_to_both(point, leg, aside, s, paces, line, gap, t, whole)
  }
}

proof fn close_to_both(
  point: Point,
  a: Segment,
  a_gap: Distance,
  s: Int,
  a_whole: Int,
  b: Segment,
  b_gap: Distance,
  t: Int,
  b_whole: Int,
) {
  spec pair = Pair { s: s * b_whole, t: t * a_whole, whole: a_whole * b_whole }

  require is_close_at(point, a, a_gap, s, a_whole), is_close_at(point, b, b_gap, t, b_whole)

  claim is_close_pair(a, b, b_gap + a_gap, pair)

  ax = a_whole * (point.x - a.from.x) - s * (a.to.x - a.from.x)
  ay = a_whole * (point.y - a.from.y) - s * (a.to.y - a.from.y)
  cx = b_whole * (point.x - b.from.x) - t * (b.to.x - b.from.x)
  cy = b_whole * (point.y - b.from.y) - t * (b.to.y - b.from.y)
  scaled_triangle(
    ax,
    ay,
    a_gap,
    a_whole,
    cx,
    cy,
    b_gap,
    b_whole,
    apart_x(a, b, pair),
    apart_y(a, b, pair),
    pair.whole,
  )
}

proof fn scaled_triangle(
  ax: Int,
  ay: Int,
  a_gap: Int,
  a_whole: Int,
  cx: Int,
  cy: Int,
  c_gap: Int,
  c_whole: Int,
  x: Int,
  y: Int,
  whole: Int,
) {
  require a_gap >= 0, c_gap >= 0, a_whole > 0, c_whole > 0, whole == a_whole * c_whole
  require squared(ax, ay) <= a_gap * a_gap * a_whole * a_whole
  require squared(cx, cy) <= c_gap * c_gap * c_whole * c_whole
  require x == a_whole * cx - c_whole * ax, y == a_whole * cy - c_whole * ay
  claim whole > 0 and squared(x, y) <= (c_gap + a_gap) * (c_gap + a_gap) * whole * whole

  // Put both distances over one denominator.
  mul_monotonic(squared(ax, ay), a_gap * a_gap * a_whole * a_whole, c_whole * c_whole)
  mul_monotonic(squared(cx, cy), c_gap * c_gap * c_whole * c_whole, a_whole * a_whole)
  triangle(-c_whole * ax, -c_whole * ay, a_gap * whole, a_whole * cx, a_whole * cy, c_gap * whole)
}

proof fn triangle(ax: Int, ay: Int, a_length: Int, cx: Int, cy: Int, c_length: Int) {
  require a_length >= 0, squared(ax, ay) <= a_length * a_length
  require c_length >= 0, squared(cx, cy) <= c_length * c_length
  claim squared(ax + cx, ay + cy) <= (a_length + c_length) * (a_length + c_length)

  mul_monotonic(squared(ax, ay), a_length * a_length, squared(cx, cy))
  side_is_shorter(ax * cx + ay * cy, ax * cy - ay * cx, a_length * c_length)
}
