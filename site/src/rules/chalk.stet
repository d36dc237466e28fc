// What one press does with the marks that hints have chalked. This only proposes walls, and
// `Layout` decides whether they may stand.
import ./geometry { Point, Segment }

// How far each end of a tracing may be from its mark's, in centimeters.
const leeway = 30

// Every mark ends up with a wall on it. No wall is removed, only a tracing moves, and whatever is
// moved or added lies exactly on one of these marks.
pub spec fn follows_chalk(before: [Segment], marks: [Segment], after: [Segment]) -> Bool {
  is_all_built(after, marks)
    and after.size >= before.size
    and (every i, wall in before {
      after[i] == wall or (marks.has(after[i]) and is_tracing(wall, after[i], marks))
    })
    and every i in before.size..after.size { marks.has(after[i]) }
}

pub fn is_all_built(walls: [Segment], marks: [Segment]) -> Bool {
  marks.all(mark => is_built(walls, mark))
}

pub fn with_chalk_built(walls: [Segment], marks: [Segment]) -> List<Segment> {
  claim follows_chalk(walls, marks, result)

  var built: List<Segment> = walls
  for mark in marks {
    if is_built(built, mark) { continue }
    if built.find_where(wall => is_tracing(wall, mark, marks)) is some(place) {
      built[place] = mark
    } else {
      built.push(mark)
    }
  }

  built
}

fn is_built(walls: [Segment], mark: Segment) -> Bool { walls.any(wall => lies_on(wall, mark)) }

fn is_tracing(wall: Segment, mark: Segment, marks: [Segment]) -> Bool {
  (is_near(wall, mark) or is_near(wall, reversed(mark)))
    and not marks.any(other => lies_on(wall, other))
}

fn lies_on(wall: Segment, mark: Segment) -> Bool { wall == mark or wall == reversed(mark) }

fn is_near(wall: Segment, mark: Segment) -> Bool {
  wall.from.squared_distance(mark.from) <= leeway * leeway
    and wall.to.squared_distance(mark.to) <= leeway * leeway
}

fn reversed(mark: Segment) -> Segment { Segment { from: mark.to, to: mark.from } }
