import ../puzzles/puzzle { wall }

const mark = wall(500, 600, 900, 600)

// It's so near to `mark` that a wall on one could be taken for a tracing of the other.
const neighbor = wall(500, 620, 900, 620)

test "a wall that has a mark's two ends is left as it is, and so is a tracing beside it" {
  walls = [wall(505, 600, 900, 600), each(mark, wall(900, 600, 500, 600))]
  expect with_chalk_built(walls, [mark]) == walls and is_all_built(walls, [mark])
  expect not is_all_built(walls, [mark, neighbor])
}

test "each end of a tracing may be 30 cm out, in a straight line and either way round" {
  tracing = each(wall(470, 600, 900, 630), wall(518, 624, 876, 582), wall(900, 570, 530, 600))
  expect with_chalk_built([tracing], [mark]) == [mark]

  other = each(
    wall(469, 600, 900, 600),
    wall(500, 600, 925, 620),
    wall(900, 600, 500, 631),
    wall(500, 600, 510, 600),
  )
  expect with_chalk_built([other], [mark]) == [other, mark]
}

test "the tracing that was built first moves, though a later one is nearer" {
  (far, first, later) =
    (wall(200, 900, 300, 900), wall(500, 580, 900, 580), wall(500, 605, 900, 600))
  expect with_chalk_built([far, first, later], [mark]) == [far, mark, later]
}

test "a wall on another mark isn't a tracing, once that mark is showing" {
  built = each(neighbor, wall(900, 620, 500, 620))
  expect with_chalk_built([built], [mark, neighbor]) == [built, mark]
  expect with_chalk_built([built], [mark]) == [mark]
}

test "a tracing of two marks goes to the earlier, and a wall that's just been built stays" {
  expect with_chalk_built([wall(500, 615, 900, 615)], [mark, neighbor]) == [mark, neighbor]
  expect with_chalk_built([], [neighbor, mark]) == [neighbor, mark]
}

test "a friend's wall that's chalked twice is built once" {
  expect with_chalk_built([], [mark, wall(900, 600, 500, 600), mark]) == [mark]
}

// So few places that walls often lie on marks or near them. Two steps are just within the leeway.
type Step = Int where 0 <= it <= 3
data Sample { start: Step, finish: Step, is_reversed: Bool }
type Samples = List<Sample> where it.size <= 5

fn drawn(sample: Sample) -> Segment {
  (left, right) = (600 + 15 * sample.start, 600 + 15 * sample.finish)
  if sample.is_reversed { wall(900, right, 500, left) } else { wall(500, left, 900, right) }
}

// How far out the worse end is, with the wall turned whichever way suits it.
fn error(wall: Segment, goal: Segment) -> F64 {
  min(
    max(distance(wall.from, goal.from), distance(wall.to, goal.to)),
    max(distance(wall.from, goal.to), distance(wall.to, goal.from)),
  )
}

fn distance(a: Point, b: Point) -> F64 { F64((a.x - b.x).pow(2) + (a.y - b.y).pow(2)).sqrt() }

test "a press agrees with a plain model" (standing: Samples, chalked: Samples) {
  (walls, marks) = (standing.map(drawn), chalked.map(drawn))
  var model = copy walls
  for goal in marks {
    var is_there = false, tracings = List<Int>()
    for i, wall in model {
      if error(wall, goal) == 0.0 { is_there = true }
      if error(wall, goal) <= 30.0 and marks.all(it => error(wall, it) > 0.0) { tracings.push(i) }
    }

    if is_there { continue }
    if tracings.is_empty() { model.push(goal) } else { model[tracings[0]] = goal }
  }

  expect with_chalk_built(walls, marks) == model
  expect is_all_built(walls, marks) == (model == walls)
}
