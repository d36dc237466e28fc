import ../puzzles/catalog { puzzles }
import ../rules/light { is_lit }
import ../rules/year { year_length }

// The beam is made of rays a few centimeters apart, so it can't be held to a line that only just
// grazes a stone.
test "the beam falls on a carving on just the mornings that the rule lights it" {
  puzzle = puzzles[each(0..puzzles.size)]
  (mound, walls) = (puzzle.mound, puzzle.solution)
  stones = mound.stones_with(walls)
  for day in 0..year_length {
    sun = Vector.at(mound.horizon.sunrise(day))
    beam = shafts(sun, mound.chamber, stones)
    for carving in mound.carvings {
      line = Segment { from: carving.at, to: mound.horizon.sunrise(day) }
      if is_grazing(line, stones) { continue }
      is_in_beam = beam.any(shaft => covers(shaft, sun, Vector.at(carving.at)))
      expect is_in_beam == is_lit(mound, walls, carving, day)
    }
  }
}

fn is_grazing(line: Segment, stones: [Stone]) -> Bool {
  stones.all(stone => line.clears(stone.spine, stone.radius - 3))
    and not stones.all(stone => line.clears(stone.spine, stone.radius + 3))
}

fn covers(shaft: [Vector], sun: Vector, place: Vector) -> Bool {
  (shaft[0] - sun).angle() <= (place - sun).angle() <= (shaft[shaft.size - 1] - sun).angle()
}
