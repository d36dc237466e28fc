// A puzzle is a mound with a story, and the pieces from which the mounds are put together.
import ../rules/geometry { Coordinate, Point, Segment }
import ../rules/mound { Disc, Mound, Radius, Stone }
import ../rules/year { Day, festival_spacing }

// On free ground there's nothing to solve. A gift is a puzzle that came in a link.
pub type Kind = numbered | free | gift

pub data Puzzle {
  // Saved walls are filed under this, so it mustn't change.
  id: Text,
  kind: Kind = :numbered,
  title: Text,
  story: Text,
  mound: Mound,
  // Solving it with no more stone than this earns a star.
  thrifty: Int,
  // One way to solve it, though not the thriftiest.
  solution: List<Segment>,
}

pub table Standing | suffix: Str {
  unsolved         | ""
  solved           | ", solved"
  starred          | ", solved with a star"
}

// `best` is the least stone with which it has been solved.
pub fn Puzzle.standing(self, best: Int?) -> Standing {
  claim (result == :unsolved) == (best is none)
  claim (result == :starred) == (best is some(least) and least <= @thrifty)

  stone = best else return :unsolved
  if stone <= @thrifty { :starred } else { :solved }
}

// A morning to open on, when there's something to see.
pub fn Puzzle.first_morning(self) -> Day {
  wanted = @mound.carvings.flat_map(carving => carving.days)
  wanted.first_where(day => day % festival_spacing == 0) else wanted.first() else 0
}

const slab_radius = 22

pub fn at(x: Coordinate, y: Coordinate) -> Point { Point { x, y } }

pub fn wall(x1: Coordinate, y1: Coordinate, x2: Coordinate, y2: Coordinate) -> Segment {
  Segment { from: at(x1, y1), to: at(x2, y2) }
}

pub fn disc(x: Coordinate, y: Coordinate, radius: Radius) -> Disc {
  Disc { center: at(x, y), radius }
}

pub fn boulder(x: Coordinate, y: Coordinate, radius: Radius) -> Stone {
  Stone { spine: wall(x, y, x, y), radius }
}

pub fn slab(x1: Coordinate, y1: Coordinate, x2: Coordinate, y2: Coordinate) -> Stone {
  Stone { spine: wall(x1, y1, x2, y2), radius: slab_radius }
}

// Slabs that stand round the back of a floor, clockwise from one bearing to another. A bearing is
// in degrees from the top of the plan.
pub fn horseshoe(floor: Disc, first: Int, last: Int) -> List<Stone> {
  count = (last - first).ceil_div(30)
  step = F64(last - first) / F64(count)

  // The middle of a slab is nearer than its ends, and mustn't overhang the floor.
  reach = F64(floor.radius + slab_radius + 2) / (step / 2.0).to_radians().cos()
  corners = List.filled_by(count + 1, i => toward(floor.center, F64(first) + step * F64(i), reach))
  List.filled_by(count, i => slab(corners[i].x, corners[i].y, corners[i + 1].x, corners[i + 1].y))
}

fn toward(start: Point, bearing: F64, distance: F64) -> Point {
  angle = bearing.to_radians()
  at(
    start.x + (distance * angle.sin()).round().to_int_clamped(),
    start.y - (distance * angle.cos()).round().to_int_clamped(),
  )
}
