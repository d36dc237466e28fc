// How a hand changes a wall. These only propose walls, and `Layout` decides whether they may stand.
import ./geometry { Point, Segment }
import ./layout { Layout, cost, field_bottom, field_left, field_right, field_top }
import ./mound { wall_radius }

// Walls are drawn, and moved, in steps of this many centimeters.
pub const grid = 5

pub type Part = whole | start | finish

// A hold on one part of a wall. `wall` is its place in the list, or one past the end for a new
// wall.
pub data Grip { wall: Size, part: Part }

// What's under a pointer that can reach this far. An end is preferred to the side of another wall.
pub fn grip_at(walls: [Segment], point: Point, reach: geometry.Distance) -> Grip? {
  var best: Grip? = none, nearest = reach * reach + 1
  for i, wall in walls {
    for (part, end) in [(Part.start, wall.from), (Part.finish, wall.to)] {
      distance = point.squared_distance(end)
      if distance < nearest and distance <= point.squared_distance(middle(wall)) {
        best = Grip { wall: i, part }
        nearest = distance
      }
    }
  }

  best else walls
    .find_last_where(wall => point.is_within(reach, wall))
    .map(i => Grip { wall: i, part: :whole })
}

// Steps through each wall's middle and then its two ends, and starts again after the last wall.
pub fn next_grip(current: Grip?, wall_count: Size) -> Grip? {
  if wall_count == 0 { return none }
  grip = current else return Grip { wall: 0, part: :whole }
  match grip.part {
    :whole => Grip { ..grip, part: :start }
    :start => Grip { ..grip, part: :finish }
    :finish => Grip { wall: (grip.wall + 1) % wall_count, part: :whole }
  }
}

// Short walls, for someone who can't drag one out. Those nearest to the chamber come first.
pub fn starter_walls(layout: Layout) -> List<Segment> {
  var found = List<Segment>()
  for y in field_top + 60..field_bottom - 300 by 100 {
    for x in field_left..field_right by 100 {
      found.push(Segment { from: Point { x, y }, to: Point { x: x + 70, y } })
    }
  }

  stones = layout.mound.stones_with(layout.walls)
  found.retain(
    wall => stones.all(stone => wall.clears(stone.spine, stone.radius + 2 * wall_radius))
  )
  found.sorted_by(wall => middle(wall).squared_distance(layout.mound.chamber.center))
}

pub fn middle(wall: Segment) -> Point {
  Point { x: (wall.from.x + wall.to.x) / 2, y: (wall.from.y + wall.to.y) / 2 }
}

// The wall of no length from which a new one is drawn out.
pub fn seed_at(point: Point) -> Segment {
  start = in_field(snapped(point.x), snapped(point.y))
  Segment { from: start, to: start }
}

pub fn snapped(centimeters: Int) -> Int { (centimeters + grid / 2).floor_div(grid) * grid }

// Moves the part that's held. It stops at the edge of the field, and where the stone runs out.
pub fn pulled(layout: Layout, grip: Grip, wall: Segment, dx: Int, dy: Int) -> Segment {
  others = layout.stone_used() - (layout.walls.get(grip.wall).map(it => cost(it)) else 0)
  longest = max(layout.mound.stone - others - 2 * wall_radius, 0)
  match grip.part {
    :whole => slid(wall, dx, dy)
    :start => Segment {
      ..wall,
      from: tethered(in_field(wall.from.x + dx, wall.from.y + dy), wall.to, longest),
    }
    :finish => Segment {
      ..wall,
      to: tethered(in_field(wall.to.x + dx, wall.to.y + dy), wall.from, longest),
    }
  }
}

pub fn with_wall(take walls: List<Segment>, place: Size, wall: Segment) -> List<Segment> {
  if place < walls.size { walls[place] = wall } else { walls.push(wall) }
  walls
}

fn in_field(x: Int, y: Int) -> Point {
  Point { x: x.clamp(field_left, field_right), y: y.clamp(field_top, field_bottom) }
}

fn slid(wall: Segment, dx: Int, dy: Int) -> Segment {
  Segment { from, to } = wall
  across = dx.clamp(field_left - min(from.x, to.x), field_right - max(from.x, to.x))
  down = dy.clamp(field_top - min(from.y, to.y), field_bottom - max(from.y, to.y))
  Segment {
    from: Point { x: from.x + across, y: from.y + down },
    to: Point { x: to.x + across, y: to.y + down },
  }
}

// Draws `end` back toward `anchor` until it's no further than `longest`. All the rounding is
// inward.
fn tethered(end: Point, anchor: Point, longest: Int) -> Point {
  squared = anchor.squared_distance(end)
  if squared <= longest * longest { return end }
  length = (squared - 1).isqrt() + 1
  Point {
    x: anchor.x + (end.x - anchor.x) * longest / length,
    y: anchor.y + (end.y - anchor.y) * longest / length,
  }
}
