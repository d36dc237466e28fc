// The search sees only stones, and the rule tells boulders from walls. They agree about routes.
part of corridor

proof fn routes_are_ways_in(mound: Mound, walls: [Segment]) {
  spec stones = mound.stones_with(walls)
  spec center = mound.chamber.center
  claim every route: List<Point> {
    if pathfinder.is_route(route, gate, center, stones, person_radius) {
      is_corridor(route, mound, walls)
    }
  }

  claim every route: List<Point> {
    if is_way_in(route, mound, walls, 37) {
      pathfinder.is_route(route, gate, center, stones, person_radius + pathfinder.elbow_room)
    }
  }
}
