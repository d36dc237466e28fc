import ../puzzles/puzzle { boulder, wall }
import ./samples { bare_mound }

fn lit_days(mound: Mound, walls: [Segment]) -> List<Day> {
  track = survey(mound, walls).tracks[0]
  year.mornings(0, 24).filter(day => track.mornings[day].is_lit)
}

test "with nothing in the way, every morning lights the carving" {
  calendar = survey(bare_mound(), [])
  expect Morning.all.map(kind => calendar.tracks[0].count(kind)) == [2, 0, 46, 0]
  expect not calendar.is_solved
}

// The sunrises next to the equinox are 94 cm to each side, so halfway there the lines are 47 cm
// out.
test "a gap on the equinox line lets in those two mornings" {
  walls = [wall(400, 840, 820, 840), wall(900, 840, 1300, 840)]
  expect lit_days(bare_mound(), walls) == [12, 36]
  expect survey(bare_mound(), walls).is_solved
}

test "one stray morning is enough to fail" {
  walls = [wall(400, 840, 820, 840), wall(925, 840, 1300, 840)]
  expect lit_days(bare_mound(), walls) == [11, 12, 36, 37]
  expect not survey(bare_mound(), walls).is_solved
}

test "light that grazes a wall is stopped" {
  expect lit_days(bare_mound(), [wall(400, 840, 845, 840)]).has(12) == false
  expect lit_days(bare_mound(), [wall(400, 840, 844, 840)]).has(12)
}

test "a boulder casts a shadow too" {
  mound = Mound { ..bare_mound(), boulders: [boulder(860, 840, 50)] }
  expect Morning.all.map(kind => survey(mound, []).tracks[0].count(kind)) == [0, 2, 42, 4]
}

test "a wall behind the carving casts no shadow on it" {
  expect lit_days(bare_mound(), [wall(400, 1400, 1300, 1400)]).size == 48
}
