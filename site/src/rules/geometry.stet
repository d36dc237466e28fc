// Points and straight lines on the plan, in whole centimeters. Light and people both get past a
// stone by the one test here, which is exact: it rounds nothing and samples nothing.
import json { Json }

part proofs/gaps
part proofs/geometry
part proofs/nearness

// The plan is smaller than this. The limit keeps every product here inside an Int.
pub type Coordinate = Int where -4000 <= it <= 4000
pub type Distance = Int where 0 <= it <= 4000

pub data Point { x: Coordinate, y: Coordinate }
pub data Segment { from: Point, to: Point }
pub Point is Json
pub Segment is Json

// A point on each of two segments: `s / whole` of the way along one, and `t / whole` along the
// other.
pub spec data Pair { s: Int, t: Int, whole: Int }

// The pair's points lie on `a` and `b`, and are at most `gap` apart.
pub spec fn is_close_pair(a: Segment, b: Segment, gap: Int, pair: Pair) -> Bool {
  Pair { s, t, whole } = pair
  dx = whole * (a.from.x - b.from.x) + s * (a.to.x - a.from.x) - t * (b.to.x - b.from.x)
  dy = whole * (a.from.y - b.from.y) + s * (a.to.y - a.from.y) - t * (b.to.y - b.from.y)
  whole > 0
    and 0 <= s <= whole
    and 0 <= t <= whole
    and dx * dx + dy * dy <= gap * gap * whole * whole
}

// Every point of `a` is more than `gap` from every point of `b`.
pub spec fn are_apart(a: Segment, b: Segment, gap: Int) -> Bool {
  opaque
  every pair: Pair { not is_close_pair(a, b, gap, pair) }
}

// Two segments that don't cross are closest at an end of one of them.
pub fn Segment.clears(self, other: Segment, gap: Distance) -> Bool {
  claim result == are_apart(self, other, gap) by { five_tests_are_exact(self, other, gap) }

  not (crosses(self, other)
    or @from.is_within(gap, other)
    or @to.is_within(gap, other)
    or other.from.is_within(gap, self)
    or other.to.is_within(gap, self))
}

// Whether this point is at most `gap` from some point of the segment.
pub fn Point.is_within(self, gap: Distance, segment: Segment) -> Bool {
  line = offset(segment.from, segment.to)
  from_start = offset(segment.from, self)
  along = dot(from_start, line)
  if along <= 0 { return segment.from.squared_distance(self) <= gap * gap }
  if along >= dot(line, line) { return segment.to.squared_distance(self) <= gap * gap }

  across = cross(from_start, line)
  across * across <= gap * gap * dot(line, line)
}

// The square of a distance that needn't be whole, as the fraction `over / under`.
pub data Gap { over: Int, under: Int } where under > 0

pub fn Gap.is_at_most(self, other: Gap) -> Bool {
  i128(@over) * other.under <= i128(other.over) * @under
}

pub fn Point.gap_to(self, segment: Segment) -> Gap {
  claim is_least_gap(self, segment, result) by { gap_is_least(self, segment, result) }

  line = offset(segment.from, segment.to)
  from_start = offset(segment.from, self)
  along = dot(from_start, line)
  if along <= 0 {
    return Gap { over: segment.from.squared_distance(self), under: 1 }
  }

  if along >= dot(line, line) {
    return Gap { over: segment.to.squared_distance(self), under: 1 }
  }

  across = cross(from_start, line)
  Gap { over: across * across, under: dot(line, line) }
}

// Some place on the segment is just this far from the point, and none is nearer.
spec fn is_least_gap(point: Point, line: Segment, gap: Gap) -> Bool {
  opaque
  (any place: Fraction {
    is_on_segment(place) and excess(point, line, place, gap) == 0
  })
    and every place: Fraction {
      if is_on_segment(place) { excess(point, line, place, gap) >= 0 }
    }
}

// The place that's `t / whole` of the way along a segment.
spec data Fraction { t: Int, whole: Int }

spec fn is_on_segment(place: Fraction) -> Bool { place.whole > 0 and 0 <= place.t <= place.whole }

// Its sign says whether the place is further from the point than `gap`, or nearer.
spec fn excess(point: Point, line: Segment, place: Fraction, gap: Gap) -> Int {
  opaque
  Fraction { t, whole } = place
  dx = whole * (point.x - line.from.x) - t * (line.to.x - line.from.x)
  dy = whole * (point.y - line.from.y) - t * (line.to.y - line.from.y)
  (dx * dx + dy * dy) * gap.under - gap.over * whole * whole
}

pub fn Segment.middle(self) -> Point {
  Point { x: (@from.x + @to.x) / 2, y: (@from.y + @to.y) / 2 }
}

pub fn Point.squared_distance(self, other: Point) -> Int {
  between = offset(self, other)
  dot(between, between)
}

// Parallel segments don't count as crossing. If they overlap, an end of one lies on the other.
fn crosses(a: Segment, b: Segment) -> Bool {
  (u, v, apart) = (offset(a.from, a.to), offset(b.from, b.to), offset(a.from, b.from))
  whole = cross(u, v)
  (s, t) = (cross(apart, v), cross(apart, u))
  if whole > 0 { return 0 <= s <= whole and 0 <= t <= whole }
  whole < 0 and whole <= s <= 0 and whole <= t <= 0
}

type Difference = Int where -8000 <= it <= 8000
data Offset { x: Difference, y: Difference }

fn offset(from: Point, to: Point) -> Offset { Offset { x: to.x - from.x, y: to.y - from.y } }
fn dot(a: Offset, b: Offset) -> Int { a.x * b.x + a.y * b.y }
fn cross(a: Offset, b: Offset) -> Int { a.x * b.y - a.y * b.x }
