// What one press does with the marks that hints have chalked. This only proposes walls, and
// `Layout` decides whether they may stand.
import ./geometry { Point, Segment }

// How far each end of a tracing may be from its mark's, in centimeters.
const leeway = 30

// Every mark ends up with a wall on it. No wall is removed, only a tracing moves, and whatever is
// moved or added lies exactly on one of these marks.
pub spec fn follows_chalk(before: [Segment], marks: [Segment], after: [Segment]) -> Bool {
  is_all_built(after, marks)
    and after.size >= before.size
    and (every i, wall in before {
      after[i] == wall or (marks.has(after[i]) and is_tracing(wall, after[i], marks))
    })
    and every i in before.size..after.size { marks.has(after[i]) }
}

pub fn is_all_built(walls: [Segment], marks: [Segment]) -> Bool {
  marks.all(mark => is_built(walls, mark))
}

pub fn with_chalk_built(walls: [Segment], marks: [Segment]) -> List<Segment> {
  claim follows_chalk(walls, marks, result)

  // The button is disabled just when a press would do nothing.
  claim (result == walls) == is_all_built(walls, marks)

  // No stone is wasted on a second wall for one mark.
  claim every i, wall in result {
    if walls.get(i) != wall {
      every j, other in result { i == j or not lies_on(other, wall) }
    }
  }

  // A tracing is only passed over for one that was built before it, and never for a new wall.
  claim every i, wall in result {
    if walls.get(i) != wall {
      every j in 0..i { not is_tracing(result[j], wall, marks) }
    }
  }

  var built: List<Segment> = walls
  for mark in marks {
    if is_built(built, mark) { continue }
    if built.find_where(wall => is_tracing(wall, mark, marks)) is some(place) {
      built[place] = mark
    } else {
      built.push(mark)
    }
  }

  built
}

fn is_built(walls: [Segment], mark: Segment) -> Bool { walls.any(wall => lies_on(wall, mark)) }

fn is_tracing(wall: Segment, mark: Segment, marks: [Segment]) -> Bool {
  claim result
    == ((are_near(wall.from, mark.from) and are_near(wall.to, mark.to)
        or are_near(wall.from, mark.to) and are_near(wall.to, mark.from))
      and every other in marks { not lies_on(wall, other) })

  (is_near(wall, mark) or is_near(wall, reversed(mark)))
    and not marks.any(other => lies_on(wall, other))
}

spec fn are_near(a: Point, b: Point) -> Bool {
  (a.x - b.x) * (a.x - b.x) + (a.y - b.y) * (a.y - b.y) <= 30 * 30
}

fn lies_on(wall: Segment, mark: Segment) -> Bool {
  claim result
    == ((wall.from, wall.to) == (mark.from, mark.to)
      or (wall.from, wall.to) == (mark.to, mark.from))

  wall == mark or wall == reversed(mark)
}

fn is_near(wall: Segment, mark: Segment) -> Bool {
  wall.from.squared_distance(mark.from) <= leeway * leeway
    and wall.to.squared_distance(mark.to) <= leeway * leeway
}

fn reversed(mark: Segment) -> Segment { Segment { from: mark.to, to: mark.from } }
