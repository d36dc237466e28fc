import ../rules/corridor { can_be_searched }
import ../rules/geometry { Segment }
import ../rules/layout { Layout }
import ../rules/light { survey }
import ../rules/year { twin }
import ./ground
import ./puzzle { wall }

fn any_puzzle() -> Puzzle { puzzles[each(0..puzzles.size)] }

test "every mound begins open and unsolved, with no wanted morning behind a boulder" {
  mound = any_puzzle().mound
  calendar = survey(mound, Layout(mound, []).walls)
  expect not calendar.is_solved
  expect calendar.tracks.all(track => track.count(:missed) == 0 and track.count(:kept) > 0)
}

test "every mound's solution can be built a wall at a time, and solves it without a star" {
  Puzzle { mound, solution, thrifty, .. } = any_puzzle()
  for count in 1..=solution.size { expect Layout(mound, solution[..count]).walls.size == count }
  expect survey(mound, solution).is_solved
  expect Layout(mound, solution).stone_used() > thrifty
}

// These came from a search that tried far more layouts than a person would.
const thrifty_walls: List<List<Segment>> = [
  [wall(830, 1065, 730, 1020)],
  [wall(975, 1015, 1070, 1070), wall(840, 1005, 720, 1075)],
  [wall(1065, 995, 945, 1045), wall(1195, 815, 1215, 775)],
  [wall(1005, 805, 920, 830), wall(465, 605, 510, 570), wall(830, 805, 760, 835)],
  [
    wall(795, 930, 860, 955), wall(670, 945, 645, 1010), wall(1150, 845, 1180, 885),
    wall(995, 1000, 920, 975),
  ],
  [wall(1025, 1055, 940, 1030), wall(855, 955, 760, 1010)],
  [wall(1055, 1000, 1105, 1040), wall(625, 690, 810, 730), wall(920, 890, 1010, 900)],
  [
    wall(665, 990, 710, 955), wall(1105, 710, 985, 740), wall(920, 780, 915, 645),
    wall(670, 660, 825, 665), wall(1155, 940, 1090, 915),
  ],
]

test "every star can be earned" {
  number = each(0..puzzles.size)
  layout = Layout(puzzles[number].mound, thrifty_walls[number])
  expect survey(layout.mound, layout.walls).is_solved
  expect layout.stone_used() <= puzzles[number].thrifty
}

// The sightlines are only painted for half of the year, and the beam only as far as the floor.
test "every carving is on the floor, and asks for both mornings of each pair" {
  mound = any_puzzle().mound
  for carving in mound.carvings {
    expect carving.at.is_within(mound.chamber.radius, mound.chamber.spine())
    expect carving.days.all(day => carving.days.has(twin(day)))
  }
}

// The proof that a roomy way in is always found only covers such mounds.
test "the middle of every chamber is on the search's grid" {
  for puzzle in puzzles + [ground.open_ground] { expect can_be_searched(puzzle.mound) }
}

test "no two mounds share an id" {
  expect Set.of(puzzles.map(puzzle => puzzle.id)).size == puzzles.size
}

// People's walls and stars are filed under these. A friend's puzzle has one that begins "gift-".
test "the ids never change" {
  expect (puzzles + [ground.open_ground]).map(puzzle => puzzle.id) == [
    "fallen-passage", "equal-night", "long-day", "the-mire", "twice-told", "needles-eye",
    "two-solstices", "three-sisters", "open-ground",
  ]
}
