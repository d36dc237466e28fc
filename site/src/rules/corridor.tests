import math { tau }
import ../puzzles/puzzle { boulder, wall }
import ./layout { Layout }
import ./mound { Disc, Stone }
import ./samples { bare_mound }

// A box round the chamber, with a doorway in its top whose jambs are `width` apart.
fn boxed_in(door_x: Int, width: Int) -> List<Segment> {
  [
    wall(door_x - 15, 1000, 600, 1000),
    wall(600, 1000, 600, 1400),
    wall(600, 1400, 1100, 1400),
    wall(1100, 1400, 1100, 1000),
    wall(1100, 1000, door_x + width + 15, 1000),
  ]
}

test "on open ground the route is one straight line" {
  expect find_corridor(bare_mound(), []) == some([gate, Point { x: 860, y: 1250 }])
}

test "a chamber that's off the grid, or off the plan, has no route" {
  center = each(Point { x: 865, y: 1250 }, Point { x: 860, y: 1480 }, Point { x: 0, y: 0 })
  mound = Mound { ..bare_mound(), chamber: Disc { center, radius: 100 } }
  expect not can_be_searched(mound) and find_corridor(mound, []) is none
}

test "nobody gets through a doorway of 60 cm, wherever it is" {
  expect find_corridor(bare_mound(), boxed_in(each(800..810), 60)) is none
}

// The width that a refusal says is enough. If it gives no figure, that's anything wider than a
// person.
fn width_promised(message: Str) -> Int {
  message.words().list().filter_map(word => word.to_int()).first() else (2 * person_radius + 1)
}

test "no doorway is refused that's as wide as its refusal asks for" {
  width = each(58..=77)
  for door_x in 800..810 {
    _ = Layout(bare_mound(), boxed_in(door_x, width)) catch why {
      expect width < width_promised(why.message)
    }
  }
}

test "a boulder can plug a doorway" {
  mound = Mound { ..bare_mound(), boulders: [boulder(850, 1000, 20)] }
  expect find_corridor(bare_mound(), boxed_in(800, 100)) is not none
  expect find_corridor(mound, boxed_in(800, 100)) is none
}

test "a corridor of 75 cm is found at any angle" {
  angle = tau * F64(each(0..48)) / 48.0 + 0.03
  shift = F64(each(0, 3, 7))

  // The corridor's spines are 105 cm apart, and it opens into a closed room.
  corners = [
    turned(380.0, shift - 52.5, angle),
    turned(150.0, shift - 52.5, angle),
    turned(-100.0, -200.0, angle),
    turned(-100.0, 200.0, angle),
    turned(150.0, shift + 52.5, angle),
    turned(380.0, shift + 52.5, angle),
  ]
  walls = List.filled_by(5, i => Segment { from: corners[i], to: corners[i + 1] })
  mound = Mound { ..bare_mound(), chamber: Disc { center: Point { x: 860, y: 950 }, radius: 50 } }
  expect find_corridor(mound, walls) is not none
}

// What stands across a doorway from the tip of a wall.
type Jamb = tip | wall_side | slab_side | slab_end | round_boulder

// A closed room with one doorway, which is `width` wide to within the rounding of its corners.
fn finds_doorway(jamb: Jamb, width: F64, angle: F64, shift: F64) -> Bool {
  radius = match jamb {
    :tip | :wall_side => 15
    :slab_side | :slab_end => 22
    :round_boulder => 60
  }

  near = turned(200.0, shift - 15.0, angle)
  far = turned(200.0, shift + width + F64(radius), angle)
  corners = [
    near,
    turned(200.0, -250.0, angle),
    turned(-200.0, -250.0, angle),
    turned(-200.0, 250.0, angle),
    turned(200.0, 250.0, angle),
    far,
  ]
  var walls = List.filled_by(5, i => Segment { from: corners[i], to: corners[i + 1] })
  side = Segment {
    from: turned(120.0, shift + width + F64(radius), angle),
    to: turned(290.0, shift + width + F64(radius), angle),
  }

  if jamb == :wall_side { walls.push(side) }
  boulders: List<Stone> = match jamb {
    :tip | :wall_side => []
    :slab_side => [Stone { spine: side, radius }]
    :slab_end => [Stone { spine: walls[4], radius }]
    :round_boulder => [boulder(far.x, far.y, radius)]
  }

  chamber = Disc { center: Point { x: 860, y: 950 }, radius: 50 }
  find_corridor(Mound { ..bare_mound(), chamber, boulders }, walls) is not none
}

// The narrow doorway shows that the room has no other way in.
test "beside a wall's tip, a gap of 75 cm is found at any angle, and one of 58 cm isn't" {
  jamb = Jamb.all[each(0..5)]
  angle = tau * F64(each(0..16)) / 16.0 + 0.03
  for (turn, shift) in [(0.0, 0.0), (0.13, 3.0), (0.26, 7.0)] {
    expect finds_doorway(jamb, 75.0, angle + turn, shift)
    expect not finds_doorway(jamb, 58.0, angle + turn, shift)
  }
}

fn turned(along: F64, across: F64, angle: F64) -> Point {
  x = 860.0 + along * angle.cos() - across * angle.sin()
  y = 950.0 + along * angle.sin() + across * angle.cos()
  Point { x: x.round().to_int_clamped(0, 1800), y: y.round().to_int_clamped(0, 1500) }
}

test "the check refuses a route that cuts through a wall, or stops short" {
  center = bare_mound().chamber.center
  expect not is_walkable([gate, center], bare_mound(), [wall(400, 700, 400, 1200)])
  expect not is_walkable([gate, Point { x: 860, y: 1200 }], bare_mound(), [])
}

test "the check refuses a route that takes a shoulder off the plan, or over the hills" {
  center = bare_mound().chamber.center
  (inside, outside) = each(
    (Point { x: 30, y: 900 }, Point { x: 29, y: 900 }),
    (Point { x: 1770, y: 900 }, Point { x: 1771, y: 900 }),
    (Point { x: 500, y: 370 }, Point { x: 500, y: 369 }),
    (Point { x: 500, y: 1470 }, Point { x: 500, y: 1471 }),
  )
  expect is_walkable([gate, inside, center], bare_mound(), [])
  expect not is_walkable([gate, outside, center], bare_mound(), [])
}

// Behind the boulder there's only 35 cm of plan, though that's by far the shorter way.
test "the route goes the long way round, and not off the edge of the plan" {
  mound = Mound { ..bare_mound(), boulders: [boulder(600, 1420, 45)] }
  walls = [wall(600, 1400, 600, 900), wall(600, 900, 1700, 900)]
  route = find_corridor(mound, walls) else panic("there's a way round the right")
  expect route.all(corner => corner.y <= 1470) and route.any(corner => corner.x > 1745)
}

type Spot = Int where 440 <= it <= 1400

test "whatever the search proposes passes the check" (ends: [(Spot, Spot, Spot, Spot); 5]) {
  walls = ends.map(((x1, y1, x2, y2)) => wall(x1, y1, x2, y2))
  mound = bare_mound()
  if pathfinder.search(gate, mound.chamber.center, mound.stones_with(walls), person_radius)
      is some(route) {
    expect is_walkable(route, mound, walls)
  }
}
