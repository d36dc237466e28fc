// Which wall, and which part of it, a press or a key takes. feature_grip.stet does that for a site.
import ./geometry { Distance, Point, Segment }

pub type Part = whole | start | finish

// `wall` is its place in the list.
pub data WallGrip { wall: Size, part: Part }

// What's under a pointer that can reach this far.
pub fn wall_grip_at(walls: [Segment], point: Point, reach: Distance) -> WallGrip? {
  claim (result is none) == every wall in walls { not point.is_within(reach, wall) }

  // It takes the nearest wall, and the later one in a tie.
  claim if result is some(grip) {
    is_last_nearest(walls, point, grip.wall) and point.is_within(reach, walls[grip.wall])
  }

  // No other wall would have been reached by a shorter arm.
  claim if result is some(grip) {
    every wall in walls {
      every gap: Distance {
        if point.is_within(gap, wall) { point.is_within(gap, walls[grip.wall]) }
      }
    }
  }

  held = try nearest_wall(walls, point)
  prove every wall in walls {
    every gap: Distance {
      if point.is_within(gap, wall) { point.is_within(gap, walls[held]) }
    }
  } by {
    geometry.nearer_is_within(point, walls[held], wall)
  }

  if not point.is_within(reach, walls[held]) { return none }
  WallGrip { wall: held, part: part_at(walls[held], point, reach) }
}

fn nearest_wall(walls: [Segment], point: Point) -> Size? {
  claim (result is none) == walls.is_empty()
  claim if result is some(found) { is_last_nearest(walls, point, found) }

  if walls.is_empty() { return none }
  var nearest: Size = 0
  for i in 1..walls.size {
    invariant is_last_nearest(walls[..i], point, nearest)

    if point.gap_to(walls[i]).is_at_most(point.gap_to(walls[nearest])) {
      prove every wall in walls[..i] { point.gap_to(walls[i]).is_at_most(point.gap_to(wall)) }
      nearest = i
    }
  }

  nearest
}

// An end is taken if it's within reach, unless the wall's middle is nearer.
fn part_at(wall: Segment, point: Point, reach: Distance) -> Part {
  (to_start, to_finish) = (point.squared_distance(wall.from), point.squared_distance(wall.to))
  if min(to_start, to_finish) > min(reach * reach, point.squared_distance(wall.middle())) {
    return :whole
  }

  if to_start <= to_finish { :start } else { :finish }
}

spec fn is_last_nearest(walls: [Segment], point: Point, held: Int) -> Bool {
  0 <= held < walls.size and every i, wall in walls {
    point.gap_to(walls[held]).is_at_most(point.gap_to(wall))
      and (i <= held or not point.gap_to(wall).is_at_most(point.gap_to(walls[held])))
  }
}

// Steps through each wall's middle and then its two ends, and starts again after the last wall.
pub fn next_grip(current: WallGrip?, wall_count: Size) -> WallGrip? {
  if wall_count == 0 { return none }
  grip = current else return WallGrip { wall: 0, part: :whole }
  match grip.part {
    :whole => WallGrip { ..grip, part: :start }
    :start => WallGrip { ..grip, part: :finish }
    :finish => WallGrip { wall: (grip.wall + 1) % wall_count, part: :whole }
  }
}
