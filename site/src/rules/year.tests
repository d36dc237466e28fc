test "a day is named by the nearest festival" {
  expect day_name(0) == "Midwinter"
  expect day_name(1) == "1 day after Midwinter"
  expect day_name(3) == "3 days after Midwinter"
  expect day_name(4) == "2 days before Imbolc"
  expect day_name(24) == "Midsummer"
  expect day_name(47) == "1 day before Midwinter"
}

test "the year goes round" {
  expect day_after(47) == 0
  expect day_after(0, count: -1) == 47
}

test "the equinoxes are twins, and each solstice is its own" {
  expect twin(Festival.spring.day()) == Festival.autumn.day()
  expect twin(0) == 0 and twin(24) == 24
}

test "mornings are counted on both sides of Midwinter" {
  expect mornings(0, 2) == [0, 1, 2, 46, 47]
  expect mornings(23, 24) == [23, 24, 25]
}
