import ./samples { round }

test "a move takes one feature just where it's asked to, and a hill only up or down" {
  expect moved(first_site, :carving(:waves), -5, 15)
    == Site { ..first_site, waves: Point { x: 895, y: 1375 } }
  expect moved(first_site, :round(:boulder, 1), 50, -5).boulders
    == [round(310, 1150, 128), round(1550, 1085, 104), round(1420, 1190, 64)]
  expect moved(first_site, :hill(3), 50, -135).heights[2..5] == [40, 220, 150]
}

test "a width that's between two steps goes to the next one" {
  expect [-2, -1, 0, 1, 2].map(steps => widened(first_site, :boulder, 0, steps).boulders[0].width)
    == [110, 120, 128, 130, 140]
  marshy = with_another(first_site, :marsh, round(400, 700, 200))
  expect [-1, 1].map(steps => widened(marshy, :marsh, 0, steps).marshes[0].width) == [190, 210]
}

test "a carving goes back where it began, or beside whatever has taken its place" {
  lacking = without(first_site, :carving(:waves))
  expect lacking.waves is none and with_carving_back(lacking, :waves) == first_site
  taken = Site { ..lacking, spiral: first_site.waves }
  back = with_carving_back(taken, :waves)
  expect back.flaw() is none
  expect place_of(back, :waves).squared_distance(place_of(first_site, :waves)) == 70 * 70
}

type Shift = Int where -37 <= it <= 37

test "wherever two carvings are, there's room for the third" (shifts: [(Shift, Shift); 2]) {
  places = shifts.map(((dx, dy)) => shifted(chamber.center, dx * 5, dy * 5))
  site = Site { ..first_site, spiral: places[0], waves: places[1], sun: none }
  if site.flaw() is none { expect with_carving_back(site, :sun).flaw() is none }
}
