// What the search needs to know about points that are near a stone, or near one another.
part of geometry

// A point that's within `gap` of a segment is within `gap` of the box around it.
pub proof fn within_is_near(point: Point, line: Segment, gap: Distance) {
  require point.is_within(gap, line)
  claim min(line.from.x, line.to.x) - gap <= point.x <= max(line.from.x, line.to.x) + gap
  claim min(line.from.y, line.to.y) - gap <= point.y <= max(line.from.y, line.to.y) + gap

  nearest_is_close(point, line, gap)
  (t, whole) = nearest(point, line)
  dx = whole * (point.x - line.from.x) - t * (line.to.x - line.from.x)
  dy = whole * (point.y - line.from.y) - t * (line.to.y - line.from.y)
  side_is_shorter(dx, dy, gap * whole)
  side_is_shorter(dy, dx, gap * whole)
  near_one_axis(point.x - line.from.x, line.to.x - line.from.x, gap, t, whole)
  near_one_axis(point.y - line.from.y, line.to.y - line.from.y, gap, t, whole)
}

proof fn side_is_shorter(x: Int, y: Int, length: Int) {
  require length >= 0, squared(x, y) <= length * length
  claim -length <= x <= length
}

proof fn near_one_axis(at: Int, end: Int, gap: Int, t: Int, whole: Int) {
  require whole > 0, 0 <= t <= whole, -(gap * whole) <= whole * at - t * end <= gap * whole
  claim min(0, end) - gap <= at <= max(0, end) + gap
}

// If both ends of a short step have a centimeter to spare, then all of it is clear.
pub proof fn short_step_clears(step: Segment, line: Segment, gap: Distance) {
  require 25 <= gap < 4000,
    -10 <= step.to.x - step.from.x <= 10,
    -10 <= step.to.y - step.from.y <= 10
  require not step.from.is_within(gap + 1, line), not step.to.is_within(gap + 1, line)
  claim are_apart(step, line, gap)

  prove every pair: Pair { not is_close_pair(step, line, gap, pair) } by {
    if is_close_pair(step, line, gap, pair) { an_end_is_close(step, line, gap, pair) }
  }
}

proof fn an_end_is_close(step: Segment, line: Segment, gap: Distance, pair: Pair) {
  require 25 <= gap < 4000,
    -10 <= step.to.x - step.from.x <= 10,
    -10 <= step.to.y - step.from.y <= 10
  require is_close_pair(step, line, gap, pair)
  claim step.from.is_within(gap + 1, line) or step.to.is_within(gap + 1, line)

  Pair { s, t, whole } = pair
  (x, y) = (apart_x(step, line, pair), apart_y(step, line, pair))
  (ux, uy) = (step.to.x - step.from.x, step.to.y - step.from.y)
  one_end_is_nearer(x, y, ux, uy, gap, s, whole)
  limit = (gap + 1) * (gap + 1) * whole * whole
  if squared(x - s * ux, y - s * uy) <= limit {
    close_is_within(step.from, line, gap + 1, t, whole)
  } else {
    close_is_within(step.to, line, gap + 1, t, whole)
  }
}

// Going toward the end that's on the stone's side, the squared distance only grows by the square of
// the way gone. If that's the further end, the nearer one will do.
proof fn one_end_is_nearer(x: Int, y: Int, ux: Int, uy: Int, gap: Int, s: Int, whole: Int) {
  spec limit = (gap + 1) * (gap + 1) * whole * whole
  spec rest = whole - s
  spec (first, last) = (squared(x - s * ux, y - s * uy), squared(x + rest * ux, y + rest * uy))

  require gap >= 25, -10 <= ux <= 10, -10 <= uy <= 10, whole > 0, 0 <= s <= whole
  require squared(x, y) <= gap * gap * whole * whole

  claim first <= limit or last <= limit

  bulge = s * rest * squared(ux, uy)
  prove rest * first + s * last == whole * (squared(x, y) + bulge)
  bulge_is_small(s, rest, ux, uy)
  mul_monotonic(50, 2 * gap + 1, whole * whole)
  prove squared(x, y) + bulge <= limit
  mean_has_one_below(first, last, rest, s, squared(x, y) + bulge)
}

proof fn bulge_is_small(a: Int, b: Int, ux: Int, uy: Int) {
  require a >= 0, b >= 0, -10 <= ux <= 10, -10 <= uy <= 10
  claim a * b * squared(ux, uy) <= 50 * (a + b) * (a + b)

  square_is_nonnegative(a - b)
  mul_monotonic(squared(ux, uy), 200, a * b)
}

proof fn mean_has_one_below(x: Int, y: Int, x_weight: Int, y_weight: Int, mean: Int) {
  require x_weight >= 0, y_weight >= 0, x_weight + y_weight > 0
  require x_weight * x + y_weight * y == (x_weight + y_weight) * mean
  claim x <= mean or y <= mean
}
