// Where a wall, a boulder or a marsh is put when a key or a button adds it.
import ./geometry { Point, Segment }
import ./layout { Layout, field_bottom, field_left, field_right, field_top }
import ./mound { wall_radius }
import ./site { Obstacle, Round, chamber }
import ./snapping { is_on_grid }

// Short walls, for someone who can't drag one out. Those nearest to the chamber come first. The
// ground beside it comes last, since it's only wanted when a maker has covered the rest.
pub fn starter_walls(layout: Layout) -> List<Segment> {
  claim every wall in result { is_on_grid(wall) }

  var found = List<Segment>()
  for y in field_top + 60..=field_bottom by 100 {
    invariant every wall in found { is_on_grid(wall) }

    for x in field_left..field_right by 100 {
      found.push(Segment { from: Point { x, y }, to: Point { x: x + 70, y } })
    }
  }

  stones = layout.mound.stones_with(layout.walls)
  found.retain(
    wall => stones.all(stone => wall.clears(stone.spine, stone.radius + 2 * wall_radius))
  )
  center = layout.mound.chamber.center
  found.sorted_by(
    wall => (wall.from.y >= field_bottom - 300, wall.middle().squared_distance(center))
  )
}

// Where a new boulder or marsh could go, from the best to the worst. The best are of the usual
// width, touch nothing, and are in front of the chamber.
pub fn starter_rounds(layout: Layout, kind: Obstacle) -> List<Round> {
  var found = List<Round>()
  for width in [if kind == :boulder { 100 } else { 200 }, kind.narrowest] {
    for y in field_top + 110..field_bottom - 50 by 50 {
      for x in field_left + 100..field_right - 50 by 50 {
        found.push(Round { at: Point { x, y }, width })
      }
    }
  }

  front = Point { x: chamber.center.x, y: 650 }
  ranked = found.map(it => ((is_crowded(it, layout), -it.width, it.at.squared_distance(front)), it))
  ranked.sorted_by(pair => pair.0).map(pair => pair.1)
}

fn is_crowded(round: Round, layout: Layout) -> Bool {
  room = round.width / 2 + 20
  layout.mound.stones_with(layout.walls).any(it => round.at.is_within(room + it.radius, it.spine))
    or layout.mound.marshes.any(it => round.at.is_within(room + it.radius, it.spine()))
}
