import ../puzzles/puzzle { wall }

test "segments that cross don't clear each other, though all their ends are far apart" {
  expect not wall(0, 0, 100, 100).clears(wall(0, 100, 100, 0), 0)
}

test "grazing counts as touching" {
  expect not wall(0, 0, 100, 0).clears(wall(50, 15, 50, 90), 15)
  expect wall(0, 0, 100, 0).clears(wall(50, 16, 50, 90), 15)
}

test "a segment stops at its end" {
  // The nearest ends are 30 across and 40 down from each other.
  expect wall(0, 0, 100, 0).clears(wall(130, 40, 130, 90), 49)
  expect not wall(0, 0, 100, 0).clears(wall(130, 40, 130, 90), 50)
}

test "parallel segments, and segments of no length" {
  expect not wall(0, 0, 100, 0).clears(wall(40, 0, 60, 0), 0)
  expect wall(0, 0, 100, 0).clears(wall(101, 0, 160, 0), 0)
  expect wall(0, 0, 0, 0).clears(wall(3, 4, 3, 4), 4)
  expect not wall(0, 0, 0, 0).clears(wall(3, 4, 3, 4), 5)
}

test "the answer doesn't depend on the order, and nothing overflows" (
  a: Segment,
  b: Segment,
  gap: Distance,
) {
  expect a.clears(b, gap) == b.clears(Segment { from: a.to, to: a.from }, gap)
}
