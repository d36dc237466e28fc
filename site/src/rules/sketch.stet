// How a hand changes a wall. These only propose walls, and `Layout` decides whether they may stand.
import ./chalk { follows_chalk, with_chalk_built }
import ./geometry { Point, Segment }
import ./layout {
  Layout, cost, field_bottom, field_left, field_right, field_top, is_inside_field, stone_step,
}
import ./mound { wall_radius }
import ./snapping { grid, is_on_grid, is_whole_steps, snapped }
import ./wall_grip { Part, WallGrip }

part proofs/sketch

// All that a hand can do. A drag or a nudge is a pull, unless it draws a new wall.
pub type Change =
  | draw(start: Point, end: Point)
  | pull(grip: WallGrip, dx: Int, dy: Int)
  | add(wall: Segment)
  | remove(place: Size)
  | clear
  | build_chalk(marks: List<Segment>)

// The rule of the hand: a change touches only the wall that it names, or the chalk's tracings.
pub spec fn does_as_asked(change: Change, before: Layout, after: [Segment]) -> Bool {
  walls = before.walls
  spare = before.mound.stone - walls.sum(cost)
  match change {
    :draw(start, end) => after.size == walls.size + 1
      and after[..walls.size] == walls
      and is_drawn(start, end, spare, after[walls.size])
    :pull(WallGrip { wall: held, part }, dx, dy) => held < walls.size
      and after.size == walls.size
      and (every i, wall in walls { i == held or after[i] == wall })
      and is_pull(walls[held], part, dx, dy, spare + cost(walls[held]), after[held])
    :add(wall) => after == walls + [wall]
    :remove(place) => place < walls.size and after == walls.without(place)
    :clear => after.size == 0
    :build_chalk(marks) => follows_chalk(walls, marks, after)
  }
}

spec fn is_drawn(start: Point, end: Point, allowance: Int, wall: Segment) -> Bool {
  seed = seed_at(start)
  is_pull(seed, :finish, snapped(end.x) - seed.to.x, snapped(end.y) - seed.to.y, allowance, wall)
}

// A whole wall keeps its shape, and an end moves alone. What's held goes just where it's asked to,
// or else as far as the field's edge or the last of `allowance` lets it.
spec fn is_pull(
  before: Segment,
  part: Part,
  dx: Int,
  dy: Int,
  allowance: Int,
  after: Segment,
) -> Bool {
  is_inside_field(after) and match part {
    :whole => is_slide(before, dx, dy, after)
    :start =>
      after.to == before.to and is_stretch(before.to, before.from, dx, dy, allowance, after.from)
    :finish =>
      after.from == before.from and is_stretch(before.from, before.to, dx, dy, allowance, after.to)
  }
}

spec fn is_slide(before: Segment, dx: Int, dy: Int, after: Segment) -> Bool {
  (across, down) = (after.from.x - before.from.x, after.from.y - before.from.y)
  after.to.x == before.to.x + across
    and after.to.y == before.to.y + down
    and is_between(0, across, dx)
    and is_between(0, down, dy)
    and if lands_in_field(before.from, dx, dy) and lands_in_field(before.to, dx, dy) {
      across == dx and down == dy
    }
    and (across == dx or touches(after.from.x, after.to.x, edge_across(dx)))
    and (down == dy or touches(after.from.y, after.to.y, edge_down(dy)))
}

spec fn touches(a: Int, b: Int, edge: Int) -> Bool { a == edge or b == edge }

// The edges of the field that stop a move in this direction.
spec fn edge_across(dx: Int) -> Int {
  if dx < 0 { field_left } else { field_right }
}

spec fn edge_down(dy: Int) -> Int {
  if dy < 0 { field_top } else { field_bottom }
}

spec fn is_stretch(
  anchor: Point,
  before: Point,
  dx: Int,
  dy: Int,
  allowance: Int,
  after: Point,
) -> Bool {
  is_between(anchor.x, after.x, before.x + dx)
    and is_between(anchor.y, after.y, before.y + dy)
    and (is_nearest_in_field(after, before.x + dx, before.y + dy)
      or cost(Segment { from: anchor, to: after }) + stone_step > allowance)
    and every asked: Point {
      if asked.x == before.x + dx
          and asked.y == before.y + dy
          and lands_in_field(before, dx, dy)
          and cost(Segment { from: anchor, to: asked }) <= allowance {
        after == asked
      }
    }
}

spec fn is_nearest_in_field(point: Point, x: Int, y: Int) -> Bool {
  point.x == x.clamp(field_left, field_right) and point.y == y.clamp(field_top, field_bottom)
}

spec fn lands_in_field(point: Point, dx: Int, dy: Int) -> Bool {
  field_left <= point.x + dx <= field_right and field_top <= point.y + dy <= field_bottom
}

spec fn is_between(a: Int, value: Int, b: Int) -> Bool { a <= value <= b or b <= value <= a }

spec fn asks_in_steps(change: Change) -> Bool {
  match change {
    :pull(_, dx, dy) => is_whole_steps(dx, dy)
    :add(wall) => is_on_grid(wall)
    :build_chalk(marks) => every mark in marks { is_on_grid(mark) }
    :draw(_, _) | :remove(_) | :clear => true
  }
}

// As near as the grid allows.
spec fn is_beside(a: Point, b: Point) -> Bool {
  2 * (a.x - b.x).abs() <= grid and 2 * (a.y - b.y).abs() <= grid
}

// The walls that a change asks for.
pub fn proposed(layout: Layout, change: Change) -> List<Segment> {
  claim does_as_asked(change, layout, result)

  // Wherever a new wall is begun, it ends under the pointer, unless it took the last of the stone.
  claim if change is :draw(_, end) and lands_in_field(end, 0, 0) {
    is_beside(result[layout.walls.size].to, end)
      or result.sum(cost) + stone_step > layout.mound.stone
  }

  // Whatever one player builds, another can copy, even if it was stopped by a limit.
  claim if asks_in_steps(change) and (every wall in layout.walls { is_on_grid(wall) }) {
    every wall in result { is_on_grid(wall) }
  }

  spare = layout.mound.stone - layout.stone_used()
  var walls = copy layout.walls
  match change {
    :draw(start, end) => {
      seed = seed_at(start)
      (dx, dy) = (snapped(end.x) - seed.to.x, snapped(end.y) - seed.to.y)
      walls.push(pulled(seed, :finish, dx, dy, spare))
    }
    :pull(grip, dx, dy) => {
      wall = layout.walls[grip.wall]
      walls[grip.wall] = pulled(wall, grip.part, dx, dy, spare + cost(wall))
    }
    :add(wall) => walls.push(wall)
    :remove(place) => _ = walls.remove(place)
    :clear => walls.clear()
    :build_chalk(marks) => walls = with_chalk_built(layout.walls, marks)
  }

  walls
}

// The wall of no length from which a new one is drawn out.
fn seed_at(point: Point) -> Segment {
  claim result.from == result.to and is_inside_field(result) and is_on_grid(result)
  claim if lands_in_field(point, 0, 0) { is_beside(result.from, point) }

  start = in_field(snapped(point.x), snapped(point.y))
  Segment { from: start, to: start }
}

// Moves the part that's held. It stops at the edge of the field, and where the stone runs out.
fn pulled(wall: Segment, part: Part, dx: Int, dy: Int, allowance: Int) -> Segment {
  proved require is_inside_field(wall)
  claim is_pull(wall, part, dx, dy, allowance, result)
  claim if is_on_grid(wall) and is_whole_steps(dx, dy) { is_on_grid(result) }

  // A wall that could be paid for still can, so a long pull stops short and isn't refused.
  claim if cost(wall) <= allowance and allowance % stone_step == 0 {
    cost(result) <= allowance
  } by {
    stays_affordable(wall, result, allowance)
  }

  match part {
    :whole => slid(wall, dx, dy)
    :start => Segment { ..wall, from: stretched(wall.to, wall.from, dx, dy, allowance) }
    :finish => Segment { ..wall, to: stretched(wall.from, wall.to, dx, dy, allowance) }
  }
}

fn stretched(anchor: Point, end: Point, dx: Int, dy: Int, allowance: Int) -> Point {
  proved require lands_in_field(anchor, 0, 0)
  claim is_stretch(anchor, end, dx, dy, allowance, result)

  tethered(in_field(end.x + dx, end.y + dy), anchor, max(allowance - 2 * wall_radius, 0))
}

fn in_field(x: Int, y: Int) -> Point {
  Point { x: x.clamp(field_left, field_right), y: y.clamp(field_top, field_bottom) }
}

fn slid(wall: Segment, dx: Int, dy: Int) -> Segment {
  Segment { from, to } = wall
  across = dx.clamp(field_left - min(from.x, to.x), field_right - max(from.x, to.x))
  down = dy.clamp(field_top - min(from.y, to.y), field_bottom - max(from.y, to.y))
  Segment {
    from: Point { x: from.x + across, y: from.y + down },
    to: Point { x: to.x + across, y: to.y + down },
  }
}

// Draws `end` back toward `anchor` until it's no further than `longest`. It goes a step of the grid
// at a time, across or down, whichever keeps it nearer to the line between them.
fn tethered(end: Point, anchor: Point, longest: Int) -> Point {
  proved require longest >= 0
  claim is_between(anchor.x, result.x, end.x) and is_between(anchor.y, result.y, end.y)
  claim anchor.squared_distance(result) <= longest * longest
  claim if anchor.squared_distance(end) <= longest * longest { result == end }
  claim result == end or is_nearly(anchor.squared_distance(result), longest)
  claim if is_on_grid(Segment { from: anchor, to: end }) { is_whole_steps(result.x, result.y) }

  line = Segment { from: anchor, to: end }
  var point = end
  while anchor.squared_distance(point) > longest * longest {
    // A step is only taken from too far out, so it can't leave the end more than a step short.
    invariant point == end or is_nearly(anchor.squared_distance(point), longest)

    across = Point { ..point, x: anchor.x.clamp(point.x - grid, point.x + grid) }
    down = Point { ..point, y: anchor.y.clamp(point.y - grid, point.y + grid) }
    goes_across = down == point or (across != point and drift(across, line) <= drift(down, line))
    next = if goes_across { across } else { down }
    proof step_leaves_nearly(anchor, point, next, longest)
    point = next
  }

  point
}

// How far a point is to one side of a line, times the line's length.
fn drift(point: Point, line: Segment) -> Int {
  Segment { from, to } = line
  ((point.x - from.x) * (to.y - from.y) - (point.y - from.y) * (to.x - from.x)).abs()
}
