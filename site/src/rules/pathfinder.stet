// Looks for a way between the stones, on a grid. Nothing here is trusted: corridor.stet checks it.
import ./geometry { Point, Segment }
import ./horizon { level_y, plan_height, plan_width }
import ./mound { Radius, Stone }

const spacing = 10

// The grid stops this far short of the plan's edges and of the hills, to leave room for shoulders.
const margin = 30
const left = margin
const top = level_y + margin
const columns = (plan_width - margin - left) / spacing + 1
const rows = (plan_height - margin - top) / spacing + 1

// The straight steps come first, so that they're preferred.
const steps = [(1, 0), (-1, 0), (0, 1), (0, -1), (1, 1), (1, -1), (-1, 1), (-1, -1)]

// The corners of a route for someone of this radius. `start` and `goal` have to be on the grid.
pub fn search(start: Point, goal: Point, stones: [Stone], radius: Radius) -> List<Point>? {
  trail = try flood(cell_at(start), cell_at(goal), blocked_cells(stones, radius))
  straighten(trail, stones, radius)
}

fn cell_at(point: Point) -> Int {
  (point.y - top) / spacing * columns + (point.x - left) / spacing
}

fn point_of(cell: Int) -> Point {
  Point { x: left + cell % columns * spacing, y: top + cell / columns * spacing }
}

fn blocked_cells(stones: [Stone], radius: Radius) -> List<Bool> {
  var is_blocked = List.filled(columns * rows, false)
  for stone in stones {
    // A step between two free cells can cut a corner, by less than the centimeter that's added
    // here.
    reach = stone.radius + radius + 1
    Segment { from, to } = stone.spine
    (first, last) = span(from.x - left, to.x - left, reach, columns)
    (upper, lower) = span(from.y - top, to.y - top, reach, rows)
    for row in upper..lower {
      for column in first..last {
        cell = row * columns + column
        if point_of(cell).is_within(reach, stone.spine) { is_blocked[cell] = true }
      }
    }
  }

  is_blocked
}

// The range of rows or columns that are within `reach` of anything from `a` to `b`.
fn span(a: Int, b: Int, reach: Int, count: Int) -> (Int, Int) {
  (max((min(a, b) - reach) / spacing, 0), min((max(a, b) + reach) / spacing + 1, count))
}

// Spreads out from the goal, so that a chamber that's sealed is found out at once.
fn flood(start: Int, goal: Int, take is_closed: List<Bool>) -> List<Point>? {
  if is_closed[goal] { return none }
  var toward_goal = List.filled(columns * rows, goal)
  var queue: List<Int> = [goal], next = 0
  is_closed[goal] = true
  while next < queue.size {
    cell = queue[next]
    next += 1
    if cell == start { return trail_from(start, goal, toward_goal) }
    for (across, down) in steps {
      (column, row) = (cell % columns + across, cell / columns + down)
      if not (0 <= column < columns and 0 <= row < rows) { continue }
      neighbor = row * columns + column
      if is_closed[neighbor] { continue }
      is_closed[neighbor] = true
      toward_goal[neighbor] = cell
      queue.push(neighbor)
    }
  }

  none
}

fn trail_from(start: Int, goal: Int, toward_goal: [Int]) -> List<Point> {
  var trail: List<Point> = [point_of(start)], cell = start
  while cell != goal {
    cell = toward_goal[cell]
    trail.push(point_of(cell))
  }

  trail
}

// From each corner, goes straight to the furthest point of the trail that can be walked to.
fn straighten(trail: [Point], stones: [Stone], radius: Radius) -> List<Point> {
  var corners: List<Point> = [trail[0]], here = 0
  while here < trail.size - 1 {
    var there = trail.size - 1
    while there > here + 1
        and not is_open(Segment { from: trail[here], to: trail[there] }, stones, radius) {
      there -= 1
    }

    corners.push(trail[there])
    here = there
  }

  corners
}

fn is_open(leg: Segment, stones: [Stone], radius: Radius) -> Bool {
  stones.all(stone => leg.clears(stone.spine, stone.radius + radius))
}
