// Why the search's routes can be walked, and why it finds one if there's room to spare.
part of pathfinder

spec fn is_free(cell: Cell, stones: [Stone], radius: Radius) -> Bool {
  every stone in stones {
    not point_of(cell).is_within(reach_of(stone, radius), stone.spine)
  }
}

spec fn are_neighbors(a: Cell, b: Cell) -> Bool {
  -1 <= a % columns - b % columns <= 1 and -1 <= a / columns - b / columns <= 1
}

// Each cell that has been reached leads to a neighbor that has been reached too.
spec fn leads_on(toward_goal: [Cell?]) -> Bool {
  toward_goal.size == cell_count and every cell in 0..cell_count {
    if toward_goal[cell] is some(next) {
      toward_goal[next] is not none and are_neighbors(cell, next)
    }
  }
}

spec fn is_flood(toward_goal: [Cell?], is_blocked: [Bool]) -> Bool {
  leads_on(toward_goal)
    and is_blocked.size == cell_count
    and every cell in 0..cell_count { toward_goal[cell] is none or not is_blocked[cell] }
}

spec fn has_spread(cell: Cell, toward_goal: [Cell?], is_blocked: [Bool]) -> Bool {
  every other in 0..cell_count {
    if are_neighbors(cell, other) { is_blocked[other] or toward_goal[other] is not none }
  }
}

// The flood has spread from every cell that it has reached, apart from those that are waiting.
spec fn is_spent(toward_goal: [Cell?], is_blocked: [Bool], waiting: [Cell]) -> Bool {
  every cell in 0..cell_count {
    toward_goal[cell] is none or waiting.has(cell) or has_spread(cell, toward_goal, is_blocked)
  }
}

spec fn queues_what_is_new(
  before: [Cell?],
  old_queue: [Cell],
  after: [Cell?],
  queue: [Cell],
) -> Bool {
  old_queue.is_prefix_of(queue) and every cell in 0..cell_count {
    (after[cell] is not none) == (before[cell] is not none or queue[old_queue.size..].has(cell))
  }
}

proof fn step_is_clear(a: Cell, b: Cell, stones: [Stone], radius: Radius) {
  spec step = Segment { from: point_of(a), to: point_of(b) }

  require radius >= 25, are_neighbors(a, b), is_free(a, stones, radius), is_free(b, stones, radius)

  claim is_clear(step, stones, radius)

  prove every stone in stones { are_apart(step, stone.spine, stone.radius + radius) } by {
    short_step_clears(step, stone.spine, stone.radius + radius)
  }
}

// Walk back from the goal along a roomy route, a centimeter or less at a time, with a hand on a
// cell that the flood has reached. When that cell falls more than a spacing behind, the walker has
// just crossed a line of the grid, so the nearest cell is less than 6 cm away. That one must be
// free, and it's a neighbor, so the flood reached it too. In the end, the hand is on the start.

// Each leg is walked in this many paces, and places are measured in as many parts of a centimeter.
const paces = 2000

spec data FinePoint { x: Int, y: Int }

spec fn place_on(leg: Segment, pace: Int) -> FinePoint {
  FinePoint {
    x: paces * leg.from.x + pace * (leg.to.x - leg.from.x),
    y: paces * leg.from.y + pace * (leg.to.y - leg.from.y),
  }
}

spec fn is_in_reach(cell: Cell, place: FinePoint, reach: Int) -> Bool {
  (paces * point_of(cell).x - place.x).abs() <= paces * reach
    and (paces * point_of(cell).y - place.y).abs() <= paces * reach
}

spec fn is_over_grid(place: FinePoint) -> Bool {
  paces * left <= place.x <= paces * right and paces * top <= place.y <= paces * bottom
}

spec fn nearest_cell(place: FinePoint) -> Int {
  column = (place.x - paces * left + paces * spacing / 2) / (paces * spacing)
  row = (place.y - paces * top + paces * spacing / 2) / (paces * spacing)
  row * columns + column
}

spec fn is_full_flood(toward_goal: [Cell?], stones: [Stone], radius: Radius) -> Bool {
  opaque
  toward_goal.size == cell_count and every cell in 0..cell_count {
    every other in 0..cell_count {
      if toward_goal[cell] is not none
          and are_neighbors(cell, other)
          and is_free(other, stones, radius) {
        toward_goal[other] is not none
      }
    }
  }
}

proof fn no_route_gets_in(
  start: Point,
  goal: Point,
  stones: [Stone],
  radius: Radius,
  is_blocked: [Bool],
  toward_goal: [Cell?],
) {
  require can_search(start, goal), is_blocked.size == cell_count, toward_goal.size == cell_count
  require every cell in 0..cell_count { is_blocked[cell] == not is_free(cell, stones, radius) }
  require is_spent(toward_goal, is_blocked, []), toward_goal[cell_at(start)] is none
  require is_blocked[cell_at(goal)] or toward_goal[cell_at(goal)] is not none
  claim every route: List<Point> {
    not is_route(route, start, goal, stones, radius + elbow_room)
  }

  prove every route: List<Point> {
    not is_route(route, start, goal, stones, radius + elbow_room)
  } by {
    if is_route(route, start, goal, stones, radius + elbow_room) {
      last = route.size - 1
      cell_beside_is_free(
        cell_at(goal),
        Segment { from: route[last - 1], to: route[last] },
        paces,
        stones,
        radius,
      )
      walk_back(route, last, cell_at(goal), cell_at(start), goal, stones, radius, toward_goal)
    }
  }
}

proof fn walk_back(
  route: [Point],
  corner: Int,
  hand: Cell,
  start: Cell,
  goal: Point,
  stones: [Stone],
  radius: Radius,
  toward_goal: [Cell?],
) {
  require is_route(route, point_of(start), goal, stones, radius + elbow_room),
    0 <= corner < route.size
  require toward_goal.size == cell_count, is_full_flood(toward_goal, stones, radius)
  require toward_goal[hand] is not none, is_in_reach(hand, place_at(route[corner]), spacing)
  claim toward_goal[start] is not none
  decreases corner

  if corner == 0 {
    cell_beside_is_free(start, Segment { from: route[0], to: route[1] }, 0, stones, radius)
  } else {
    leg = Segment { from: route[corner - 1], to: route[corner] }
    hand_stays_in_flood(leg, paces, hand, stones, radius, toward_goal)
    walk_back(
      route,
      corner - 1,
      hand_after(leg, paces, hand),
      start,
      goal,
      stones,
      radius,
      toward_goal,
    )
  }
}

spec fn place_at(point: Point) -> FinePoint { FinePoint { x: paces * point.x, y: paces * point.y } }

spec fn moved_hand(hand: Cell, place: FinePoint) -> Cell {
  if is_in_reach(hand, place, spacing) {
    hand
  } else {
    nearest_cell(place).clamp(0, cell_count - 1)
  }
}

// Where the hand is at the start of the leg, if it's on this cell at this pace.
spec fn hand_after(leg: Segment, pace: Int, hand: Cell) -> Cell {
  if pace <= 0 {
    hand
  } else {
    hand_after(leg, pace - 1, moved_hand(hand, place_on(leg, pace - 1)))
  }
}

proof fn hand_stays_in_flood(
  leg: Segment,
  pace: Int,
  hand: Cell,
  stones: [Stone],
  radius: Radius,
  toward_goal: [Cell?],
) {
  require is_in_bounds(leg.from), is_in_bounds(leg.to), is_clear(leg, stones, radius + elbow_room)
  require toward_goal.size == cell_count,
    is_full_flood(toward_goal, stones, radius),
    0 <= pace <= paces
  require toward_goal[hand] is not none, is_in_reach(hand, place_on(leg, pace), spacing)
  claim toward_goal[hand_after(leg, pace, hand)] is not none
  claim is_in_reach(hand_after(leg, pace, hand), place_at(leg.from), spacing)
  decreases pace

  if pace > 0 {
    place = place_on(leg, pace - 1)
    next = moved_hand(hand, place)
    if not is_in_reach(hand, place, spacing) {
      nearest_cell_is_beside(hand, place)
      cell_beside_is_free(next, leg, pace - 1, stones, radius)
    }

    hand_stays_in_flood(leg, pace - 1, next, stones, radius, toward_goal)
  }
}

spec fn is_beside(cell: Cell, place: FinePoint) -> Bool {
  (dx, dy) = (paces * point_of(cell).x - place.x, paces * point_of(cell).y - place.y)
  dx * dx + dy * dy <= 6 * 6 * paces * paces
}

proof fn nearest_cell_is_beside(hand: Cell, place: FinePoint) {
  spec next = moved_hand(hand, place)

  require is_over_grid(place),
    is_in_reach(hand, place, spacing + 1),
    not is_in_reach(hand, place, spacing)

  claim are_neighbors(hand, next)
    and is_in_reach(next, place, spacing / 2)
    and is_beside(next, place)

  (dx, dy) = (paces * point_of(next).x - place.x, paces * point_of(next).y - place.y)
  one_by_five_is_short(dx, dy)
}

proof fn one_by_five_is_short(dx: Int, dy: Int) {
  require dx.abs() <= 5 * paces, dy.abs() <= 5 * paces, dx.abs() <= paces or dy.abs() <= paces
  claim dx * dx + dy * dy <= 6 * 6 * paces * paces
}

proof fn cell_beside_is_free(cell: Cell, leg: Segment, pace: Int, stones: [Stone], radius: Radius) {
  require is_clear(leg, stones, radius + elbow_room),
    0 <= pace <= paces,
    is_beside(cell, place_on(leg, pace))
  claim is_free(cell, stones, radius)

  prove is_close_at(point_of(cell), leg, 6, pace, paces)
  prove every stone in stones {
    not point_of(cell).is_within(reach_of(stone, radius), stone.spine)
  } by {
    beside_is_clear(point_of(cell), leg, 6, pace, paces, stone.spine, reach_of(stone, radius))
  }
}
