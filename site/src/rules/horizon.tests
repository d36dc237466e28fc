test "over level ground, the sunrise swings from right to left and back" {
  level = Horizon([0; 13])
  expect [0, 8, 12, 24, 36].map(day => level.sunrise(day).x) == [1580, 1220, 860, 140, 860]
  expect level.sunrise(0).y == 340
}

test "high ground moves the sunrise up and to the right" {
  expect Horizon([100; 13]).sunrise(12) == Point { x: 910, y: 240 }
}

test "whatever the hills, the sun rises on the skyline and only turns at a solstice" (
  heights: [Height; 13],
) {
  horizon = Horizon(heights)
  for day in 0..year_length {
    sunrise = horizon.sunrise(day)
    expect (F64(level_y - sunrise.y) - horizon.height_at(F64(sunrise.x))).abs() < 4.0
    expect sunrise == horizon.sunrise(year.twin(day))
    if day < 24 { expect horizon.sunrise(day + 1).x <= sunrise.x }
  }
}

test "pointing at the skyline keeps to the same half of the year" {
  level = Horizon([0; 13])
  expect level.day_nearest(870, 3) == 12
  expect level.day_nearest(870, 40) == 36
  expect level.day_nearest(1800, 40) == 0
}
