import ./samples { round }

fn with_round(kind: Obstacle, it: Round) -> Site {
  if kind == :boulder {
    Site { ..first_site, boulders: [it] }
  } else {
    Site { ..first_site, marshes: [it] }
  }
}

expect first_site.flaw() is none

test "a carving can be 185 cm from the middle and 70 cm from another, and one has to stay" {
  expect Site { ..first_site, waves: Point { x: 900, y: 1375 } }.flaw() is none
  expect Site { ..first_site, waves: Point { x: 900, y: 1380 } }.flaw() == :too_far(:waves)
  expect Site { ..first_site, spiral: Point { x: 830, y: 1360 } }.flaw() is none
  expect Site { ..first_site, spiral: Point { x: 835, y: 1360 } }.flaw()
    == :too_near(:spiral, :waves)

  lone = Site { ..first_site, spiral: none, waves: none }
  expect lone.flaw() is none and Site { ..lone, sun: none }.flaw() == :no_carving
}

test "a boulder or a marsh can reach the field's edge, but can't touch the floor" {
  kind = each(Obstacle.boulder, Obstacle.marsh)
  for (x, y) in [(200, 540), (1600, 1300), (900, 870)] {
    expect with_round(kind, round(x, y, 200)).flaw() is none
  }

  for (x, y) in [(195, 540), (200, 535), (1605, 1300), (1600, 1305)] {
    expect with_round(kind, round(x, y, 200)).flaw() == :outside_field(kind)
  }

  expect with_round(kind, round(900, 875, 200)).flaw() == :on_floor(kind)
}

test "boulders and marshes each have their own widths and their own count" {
  (kind, least, most) = each((Obstacle.boulder, 60, 200), (Obstacle.marsh, 120, 500))
  for width in [least, most] {
    expect with_round(kind, round(400, 700, width)).flaw() is none
  }

  for width in [least - 10, most + 10, 0, -200, Int.max_value()] {
    expect with_round(kind, round(400, 700, width)).flaw() == :bad_width(kind)
  }

  heap = List.filled(13, round(400, 700, 150))
  expect Site { ..first_site, boulders: heap[..12], marshes: heap[..8] }.flaw() is none
  expect Site { ..first_site, boulders: heap }.flaw() == :too_many(:boulder)
  expect Site { ..first_site, marshes: heap[..9] }.flaw() == :too_many(:marsh)
}

test "heights run from 0 to 220 cm, and everything keeps to its steps" {
  expect Site { ..first_site, heights: [each(0, 220); 13] }.flaw() is none
  expect Site { ..first_site, heights: [each(-5, 225); 13] }.flaw() == :bad_height
  for site in [
    Site { ..first_site, heights: [101; 13] },
    Site { ..first_site, sun: Point { x: 1021, y: 1310 } },
    with_round(:boulder, round(400, 701, 100)),
    with_round(:boulder, round(400, 700, 105)),
    with_round(:marsh, round(400, 700, 128)),
  ] {
    expect site.flaw() == :off_steps
  }
}
