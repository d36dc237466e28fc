// The way in. A search proposes a route, and an exact check decides whether a person fits along it.
import ./geometry { Distance, Point, Segment, are_apart }
import ./horizon { level_y, plan_height, plan_width }
import ./mound { Mound, Stone, wall_radius }
import ./pathfinder

// A person is 60 cm wide.
pub const person_radius = 30

// The search is sure to find a way that would do for someone 74 cm wide.
const roomy_radius = 37

// Visitors arrive here, outside the ground that can be built on.
pub const gate = Point { x: 40, y: 700 }

// The rule of the corridor: the route leads from the gate to the middle of the chamber, and someone
// who walks along it stays on the ground, and touches no boulder and no wall.
pub spec fn is_corridor(route: [Point], mound: Mound, walls: [Segment]) -> Bool {
  is_way_in(route, mound, walls, person_radius)
}

pub spec fn has_no_roomy_way_in(mound: Mound, walls: [Segment]) -> Bool {
  every route: List<Point> { not is_way_in(route, mound, walls, roomy_radius) }
}

spec fn is_way_in(route: [Point], mound: Mound, walls: [Segment], radius: Distance) -> Bool {
  route.size >= 2
    and route[0] == gate
    and route[route.size - 1] == mound.chamber.center
    and (every corner in route { is_on_ground(corner, radius) })
    and every i in 1..route.size {
      has_room(Segment { from: route[i - 1], to: route[i] }, mound, walls, radius)
    }
}

// All of someone who stands here is on the plan, and below the lowest that the skyline can be.
// That's a rectangle, so it holds a straight leg if it holds both of its ends.
fn is_on_ground(point: Point, radius: Distance) -> Bool {
  radius <= point.x <= plan_width - radius and level_y + radius <= point.y <= plan_height - radius
}

spec fn has_room(leg: Segment, mound: Mound, walls: [Segment], radius: Distance) -> Bool {
  (every boulder in mound.boulders { are_apart(leg, boulder.spine, boulder.radius + radius) })
    and every wall in walls { are_apart(leg, wall, wall_radius + radius) }
}

// The middle of the chamber is on the ground, on a 10 cm grid, and isn't at the gate.
pub fn can_be_searched(mound: Mound) -> Bool {
  center = mound.chamber.center
  is_on_ground(center, person_radius)
    and center.x % 10 == 0
    and center.y % 10 == 0
    and center != gate
}

pub fn find_corridor(mound: Mound, walls: [Segment]) -> List<Point>? {
  claim if result is some(route) { is_corridor(route, mound, walls) }

  // Only a way that's a tight squeeze can be missed.
  claim if result is none and can_be_searched(mound) { has_no_roomy_way_in(mound, walls) }

  route = try pathfinder.search(gate, mound.chamber.center, mound.stones_with(walls), person_radius)
  if is_walkable(route, mound, walls) { route } else { none }
}

fn is_walkable(route: [Point], mound: Mound, walls: [Segment]) -> Bool {
  claim result == is_corridor(route, mound, walls)

  if route.size < 2 or route[0] != gate or route[route.size - 1] != mound.chamber.center {
    return false
  }

  if not route.all(corner => is_on_ground(corner, person_radius)) { return false }
  for i in 1..route.size {
    if not fits_along(Segment { from: route[i - 1], to: route[i] }, mound, walls) { return false }
  }

  true
}

fn fits_along(leg: Segment, mound: Mound, walls: [Segment]) -> Bool {
  claim result == has_room(leg, mound, walls, person_radius)

  mound.boulders.all(boulder => leg.clears(boulder.spine, boulder.radius + person_radius))
    and walls.all(wall => leg.clears(wall, wall_radius + person_radius))
}
