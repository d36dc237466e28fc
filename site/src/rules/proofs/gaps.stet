// Why `Point.gap_to` is the distance to a segment's nearest place. Here `w` runs from the segment's
// start to the point, and `v` from its start to its end.
part of geometry

spec fn is_gap(wx: Int, wy: Int, vx: Int, vy: Int, over: Int, under: Int) -> Bool {
  (along, across) = (wx * vx + wy * vy, wx * vy - wy * vx)
  if along <= 0 { return over == squared(wx, wy) and under == 1 }
  if along >= squared(vx, vy) { return over == squared(wx - vx, wy - vy) and under == 1 }
  over == across * across and under == squared(vx, vy)
}

spec fn excess_of(
  wx: Int,
  wy: Int,
  vx: Int,
  vy: Int,
  t: Int,
  whole: Int,
  over: Int,
  under: Int,
) -> Int {
  opaque
  squared(whole * wx - t * vx, whole * wy - t * vy) * under - over * whole * whole
}

proof fn gap_is_least(point: Point, line: Segment, gap: Gap) {
  spec (w, v) = (offset(line.from, point), offset(line.from, line.to))

  require is_gap(w.x, w.y, v.x, v.y, gap.over, gap.under)

  claim is_least_gap(point, line, gap)

  (t, whole) = nearest(point, line)
  measure_place(point, line, Fraction { t, whole }, gap, w.x, w.y, v.x, v.y)
  nearest_is_exact(w.x, w.y, v.x, v.y, t, whole, gap.over, gap.under)
  place_is_found(point, line, Fraction { t, whole }, gap)
  prove every place: Fraction {
    if is_on_segment(place) { excess(point, line, place, gap) >= 0 }
  } by {
    if is_on_segment(place) {
      measure_place(point, line, place, gap, w.x, w.y, v.x, v.y)
      none_is_nearer(w.x, w.y, v.x, v.y, place.t, place.whole, gap.over, gap.under)
    }
  }
}

proof fn measure_place(
  point: Point,
  line: Segment,
  place: Fraction,
  gap: Gap,
  wx: Int,
  wy: Int,
  vx: Int,
  vy: Int,
) {
  require wx == point.x - line.from.x, wy == point.y - line.from.y
  require vx == line.to.x - line.from.x, vy == line.to.y - line.from.y
  claim excess(point, line, place, gap)
    == excess_of(wx, wy, vx, vy, place.t, place.whole, gap.over, gap.under)
}

proof fn place_is_found(point: Point, line: Segment, found: Fraction, gap: Gap) {
  require is_on_segment(found), excess(point, line, found, gap) == 0
  claim any place: Fraction {
    is_on_segment(place) and excess(point, line, place, gap) == 0
  }
}

proof fn nearest_is_exact(
  wx: Int,
  wy: Int,
  vx: Int,
  vy: Int,
  t: Int,
  whole: Int,
  over: Int,
  under: Int,
) {
  spec along = wx * vx + wy * vy

  require is_gap(wx, wy, vx, vy, over, under)
  require if along <= 0 {
    t == 0 and whole == 1
  } else if along >= squared(vx, vy) {
    t == 1 and whole == 1
  } else {
    t == along and whole == squared(vx, vy)
  }

  claim excess_of(wx, wy, vx, vy, t, whole, over, under) == 0

  if 0 < along < squared(vx, vy) {
    prove squared(whole * wx - t * vx, whole * wy - t * vy) == over * whole
  }
}

proof fn none_is_nearer(
  wx: Int,
  wy: Int,
  vx: Int,
  vy: Int,
  t: Int,
  whole: Int,
  over: Int,
  under: Int,
) {
  require is_gap(wx, wy, vx, vy, over, under), whole > 0, 0 <= t <= whole
  claim excess_of(wx, wy, vx, vy, t, whole, over, under) >= 0

  // The nearest place is the start, the finish, or the foot of the perpendicular.
  along = wx * vx + wy * vy
  if along <= 0 {
    none_beats_end(wx, wy, vx, vy, t, whole)
  } else if along >= squared(vx, vy) {
    none_beats_end(wx - vx, wy - vy, -vx, -vy, whole - t, whole)
  } else {
    none_beats_foot(wx, wy, vx, vy, t, whole)
  }
}

proof fn none_beats_end(wx: Int, wy: Int, vx: Int, vy: Int, t: Int, whole: Int) {
  require whole > 0, t >= 0, wx * vx + wy * vy <= 0
  claim squared(whole * wx - t * vx, whole * wy - t * vy) >= squared(wx, wy) * whole * whole
}

proof fn none_beats_foot(wx: Int, wy: Int, vx: Int, vy: Int, t: Int, whole: Int) {
  spec (dx, dy, across) = (whole * wx - t * vx, whole * wy - t * vy, wx * vy - wy * vx)
  claim squared(dx, dy) * squared(vx, vy) >= across * across * whole * whole

  cross_is_bounded(dx, dy, vx, vy)
}

proof fn fractions_are_ordered(a: Int, a_under: Int, b: Int, b_under: Int, c: Int, c_under: Int) {
  require a_under > 0,
    b_under > 0,
    c_under > 0,
    a * b_under <= b * a_under,
    b * c_under <= c * b_under
  claim a * c_under <= c * a_under
}

pub proof fn nearer_is_within(point: Point, near: Segment, far: Segment) {
  require point.gap_to(near).is_at_most(point.gap_to(far))
  claim every gap: Distance {
    if point.is_within(gap, far) { point.is_within(gap, near) }
  }

  prove every gap: Distance {
    if point.is_within(gap, far) { point.is_within(gap, near) }
  } by {
    (a, b) = (point.gap_to(near), point.gap_to(far))

    // Each side of the claim says that a fraction is at most the square of `gap`.
    within_is_gap(point, near, gap)
    within_is_gap(point, far, gap)
    if point.is_within(gap, far) {
      fractions_are_ordered(a.over, a.under, b.over, b.under, gap * gap, 1)
    }
  }
}

proof fn within_is_gap(point: Point, line: Segment, gap: Distance) {
  claim point.is_within(gap, line)
    == (point.gap_to(line).over <= gap * gap * point.gap_to(line).under)
}
