import ./samples { line }

test "segments that cross don't clear each other, though all their ends are far apart" {
  expect not line(0, 0, 100, 100).clears(line(0, 100, 100, 0), 0)
}

test "grazing counts as touching" {
  expect not line(0, 0, 100, 0).clears(line(50, 15, 50, 90), 15)
  expect line(0, 0, 100, 0).clears(line(50, 16, 50, 90), 15)
}

test "a segment stops at its end" {
  // The nearest ends are 30 across and 40 down from each other.
  expect line(0, 0, 100, 0).clears(line(130, 40, 130, 90), 49)
  expect not line(0, 0, 100, 0).clears(line(130, 40, 130, 90), 50)
}

test "parallel segments, and segments of no length" {
  expect not line(0, 0, 100, 0).clears(line(40, 0, 60, 0), 0)
  expect line(0, 0, 100, 0).clears(line(101, 0, 160, 0), 0)
  expect line(0, 0, 0, 0).clears(line(3, 4, 3, 4), 4)
  expect not line(0, 0, 0, 0).clears(line(3, 4, 3, 4), 5)
}

test "the answer doesn't depend on the order, and nothing overflows" (
  a: Segment,
  b: Segment,
  gap: Distance,
) {
  expect a.clears(b, gap) == b.clears(Segment { from: a.to, to: a.from }, gap)
}
