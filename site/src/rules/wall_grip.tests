import ../puzzles/puzzle { wall }

const walls = [wall(500, 600, 900, 600), wall(700, 610, 700, 900)]

fn taken_at(x: Int, y: Int) -> WallGrip? { wall_grip_at(walls, Point { x, y }, 30) }

test "a press takes hold of an end, a side or nothing" {
  expect taken_at(490, 590) == WallGrip { wall: 0, part: :start }
  expect taken_at(900, 630) == WallGrip { wall: 0, part: :finish }
  expect taken_at(600, 625) == WallGrip { wall: 0, part: :whole }
  expect taken_at(700, 600) == WallGrip { wall: 0, part: :whole }
  expect taken_at(700, 605) == WallGrip { wall: 1, part: :start }
  expect taken_at(600, 631) is none
}

test "a wall that's nearer by less than a centimeter is still the nearer" {
  (near, far) = (wall(100, 600, 1700, 601), wall(100, 601, 1700, 602))
  expect wall_grip_at([near, far], Point { x: 900, y: 590 }, 30)
    == WallGrip { wall: 0, part: :whole }
}

test "even a very short wall can be held by its middle" {
  expect wall_grip_at([wall(500, 600, 530, 600)], Point { x: 515, y: 600 }, 30)
    == WallGrip { wall: 0, part: :whole }
}
