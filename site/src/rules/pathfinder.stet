// Looks for a way between the stones, on a grid.
import ./geometry {
  Distance, Point, Segment, are_apart, beside_is_clear, is_close_at, short_step_clears,
  within_is_near,
}
import ./horizon { level_y, plan_height, plan_width }
import ./mound { Radius, Stone }

part proofs/pathfinder

const spacing = 10

// The grid stops this far short of the plan's edges and of the hills, to leave room for shoulders.
const margin = 30
const left = margin
const right = plan_width - margin
const top = level_y + margin
const bottom = plan_height - margin
const columns = (right - left) / spacing + 1
const rows = (bottom - top) / spacing + 1
const cell_count = columns * rows

// The grid can miss a way that has less room than this to spare on each side.
const elbow_room = 7

type Cell = Int where 0 <= it < cell_count

// The straight steps come first, so that they're preferred.
const steps = [(1, 0), (-1, 0), (0, 1), (0, -1), (1, 1), (1, -1), (-1, 1), (-1, -1)]

pub spec fn is_route(
  route: [Point],
  start: Point,
  goal: Point,
  stones: [Stone],
  radius: Int,
) -> Bool {
  route.size >= 2
    and route[0] == start
    and route[route.size - 1] == goal
    and (every corner in route { is_in_bounds(corner) })
    and every i in 1..route.size {
      is_clear(Segment { from: route[i - 1], to: route[i] }, stones, radius)
    }
}

spec fn is_clear(leg: Segment, stones: [Stone], radius: Int) -> Bool {
  every stone in stones { are_apart(leg, stone.spine, stone.radius + radius) }
}

pub fn is_in_bounds(point: Point) -> Bool { left <= point.x <= right and top <= point.y <= bottom }

pub fn can_search(start: Point, goal: Point) -> Bool {
  is_on_grid(start) and is_on_grid(goal) and start != goal
}

fn is_on_grid(point: Point) -> Bool {
  is_in_bounds(point) and (point.x - left) % spacing == 0 and (point.y - top) % spacing == 0
}

// The corners of a route for someone of this radius.
pub fn search(start: Point, goal: Point, stones: [Stone], radius: Radius) -> List<Point>? {
  // Anyone thinner could be nicked by a stone between two cells.
  proved require radius >= 25
  claim if result is some(route) { is_route(route, start, goal, stones, radius) }
  claim if result is none and can_search(start, goal) {
    every route: List<Point> {
      not is_route(route, start, goal, stones, radius + elbow_room)
    }
  }

  if not can_search(start, goal) { return none }
  is_blocked = blocked_cells(stones, radius)
  toward_goal = flood(cell_at(start), cell_at(goal), is_blocked)
  if toward_goal[cell_at(start)] is none {
    proof no_route_gets_in(start, goal, stones, radius, is_blocked, toward_goal)
    return none
  }

  trail = trail_from(cell_at(start), cell_at(goal), toward_goal)
  prove every i in 1..trail.size {
    is_clear(Segment { from: point_of(trail[i - 1]), to: point_of(trail[i]) }, stones, radius)
  } by {
    step_is_clear(trail[i - 1], trail[i], stones, radius)
  }

  straighten(trail.map(point_of), stones, radius)
}

fn cell_at(point: Point) -> Cell {
  proved require is_on_grid(point)
  claim point_of(result) == point

  (point.y - top) / spacing * columns + (point.x - left) / spacing
}

fn point_of(cell: Cell) -> Point {
  Point { x: left + cell % columns * spacing, y: top + cell / columns * spacing }
}

// A step between two free cells can cut a corner, by less than the centimeter that's added here.
fn reach_of(stone: Stone, radius: Radius) -> Distance { stone.radius + radius + 1 }

fn blocked_cells(stones: [Stone], radius: Radius) -> List<Bool> {
  claim result.size == cell_count
  claim every cell in 0..cell_count { result[cell] == not is_free(cell, stones, radius) }

  var is_blocked = List.filled(cell_count, false)
  for stone in stones { block(edit is_blocked, stone.spine, reach_of(stone, radius)) }

  is_blocked
}

fn block(edit is_blocked: List<Bool>, spine: Segment, reach: Distance) {
  proved require is_blocked.size == cell_count
  claim is_blocked.size == cell_count
  claim every cell in 0..cell_count {
    is_blocked[cell] == ((old is_blocked)[cell] or point_of(cell).is_within(reach, spine))
  }

  Segment { from, to } = spine
  (first, last) = span(from.x - left, to.x - left, reach, columns)
  (upper, lower) = span(from.y - top, to.y - top, reach, rows)
  prove every cell in 0..cell_count {
    if point_of(cell).is_within(reach, spine) {
      first <= cell % columns < last and upper <= cell / columns < lower
    }
  } by {
    within_is_near(point_of(cell), spine, reach)
  }

  for row in upper..lower {
    invariant every cell in 0..cell_count {
      is_blocked[cell]
        == ((old is_blocked)[cell]
          or (cell / columns < row and point_of(cell).is_within(reach, spine)))
    }

    for column in first..last {
      here = row * columns + column
      if point_of(here).is_within(reach, spine) { is_blocked[here] = true }
    }
  }
}

// The range of rows or columns that are within `reach` of anything from `a` to `b`.
fn span(a: Int, b: Int, reach: Int, count: Int) -> (Int, Int) {
  (max((min(a, b) - reach) / spacing, 0), min((max(a, b) + reach) / spacing + 1, count))
}

// For each cell that it reaches, the next one on the way to the goal. It spreads out from the goal,
// so that a chamber that's sealed is found out at once.
fn flood(start: Cell, goal: Cell, is_blocked: [Bool]) -> List<Cell?> {
  proved require is_blocked.size == cell_count
  claim is_flood(result, is_blocked)

  // It only gives up once it has reached all that it can.
  claim is_blocked[goal] or result[goal] is not none
  claim result[start] is not none or is_spent(result, is_blocked, [])

  var toward_goal = List<Cell?>.filled(cell_count, none)
  if is_blocked[goal] { return toward_goal }
  toward_goal[goal] = goal
  var queue: List<Cell> = [goal], next = 0
  while next < queue.size and toward_goal[start] is none {
    invariant is_spent(toward_goal, is_blocked, queue[next..])

    cell = queue[next]
    spread(cell, is_blocked, edit toward_goal, edit queue)
    next += 1
  }

  toward_goal
}

fn spread(cell: Cell, is_blocked: [Bool], edit toward_goal: List<Cell?>, edit queue: List<Cell>) {
  proved require is_flood(toward_goal, is_blocked) and toward_goal[cell] is not none
  proved require every queued in queue { toward_goal[queued] is not none }
  claim is_flood(toward_goal, is_blocked)
  claim every queued in queue { toward_goal[queued] is not none }
  claim has_spread(cell, toward_goal, is_blocked)
  claim queues_what_is_new(old toward_goal, old queue, toward_goal, queue)

  for done, (across, down) in steps {
    invariant is_flood(toward_goal, is_blocked) and toward_goal[cell] is not none
    invariant every other in 0..cell_count {
      if steps[..done].has((other % columns - cell % columns, other / columns - cell / columns)) {
        is_blocked[other] or toward_goal[other] is not none
      }
    }

    (column, row) = (cell % columns + across, cell / columns + down)
    if not (0 <= column < columns and 0 <= row < rows) { continue }
    neighbor = row * columns + column
    if is_blocked[neighbor] or toward_goal[neighbor] is not none { continue }
    toward_goal[neighbor] = cell
    queue.push(neighbor)
  }
}

fn trail_from(start: Cell, goal: Cell, toward_goal: [Cell?]) -> List<Cell> {
  proved require leads_on(toward_goal) and toward_goal[start] is not none
  claim result.size >= 1 and result[0] == start and result[result.size - 1] == goal
  claim every cell in result { toward_goal[cell] is not none }
  claim every i in 1..result.size { are_neighbors(result[i - 1], result[i]) }

  var trail: List<Cell> = [start], cell = start
  while cell != goal {
    invariant trail.size >= 1 and trail[0] == start and trail[trail.size - 1] == cell

    cell = toward_goal[cell] else panic("a cell that was reached leads to another")
    trail.push(cell)
  }

  trail
}

// From each corner, goes straight to the furthest point of the trail that can be walked to.
fn straighten(trail: [Point], stones: [Stone], radius: Radius) -> List<Point> {
  proved require trail.size >= 2
    and is_route(trail, trail[0], trail[trail.size - 1], stones, radius)
  claim is_route(result, trail[0], trail[trail.size - 1], stones, radius)

  var corners: List<Point> = [trail[0]], here = 0
  while here < trail.size - 1 {
    var there = trail.size - 1
    while there > here + 1
        and not is_open(Segment { from: trail[here], to: trail[there] }, stones, radius) {
      there -= 1
    }

    corners.push(trail[there])
    here = there
  }

  corners
}

fn is_open(leg: Segment, stones: [Stone], radius: Radius) -> Bool {
  claim result == is_clear(leg, stones, radius)

  stones.all(stone => leg.clears(stone.spine, stone.radius + radius))
}
