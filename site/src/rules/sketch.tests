import ../puzzles/puzzle { wall }
import ./layout { is_in_field }
import ./mound { Mound }
import ./samples { bare_mound }

const walls = [wall(500, 600, 900, 600), wall(700, 610, 700, 900)]

fn first_wall_after(layout: Layout, part: Part, dx: Int, dy: Int) -> Segment {
  proposed(layout, :pull(WallGrip { wall: 0, part }, dx, dy))[0]
}

test "a wall keeps its shape when it's pushed against the edge of the field" {
  layout = Layout(bare_mound(), walls)
  expect first_wall_after(layout, :whole, -900, -900) == wall(100, 440, 500, 440)
}

test "an end stops where the stone runs out, and the wall's own stone counts as free" {
  // The second wall costs 320, which leaves 680 for the first.
  layout = Layout(Mound { ..bare_mound(), stone: 1000 }, walls)
  expect first_wall_after(layout, :finish, 700, 0) == wall(500, 600, 1150, 600)
  expect first_wall_after(layout, :start, -400, 0) == wall(250, 600, 900, 600)
}

test "a slanting wall that runs out of stone keeps its heading, and ends on the grid" {
  // There's stone for 650 between its ends. Along this heading, that would reach (1020, 990).
  layout = Layout(Mound { ..bare_mound(), stone: 1000 }, walls)
  expect first_wall_after(layout, :finish, 400, 600) == wall(500, 600, 1020, 990)

  // And along this one, (1136.6, 731.3).
  expect first_wall_after(layout, :finish, 400, 165) == wall(500, 600, 1135, 730)
}

test "with no stone to spare, a nudge never sends an end backward, or more than a step aside" {
  end = each((1150, 600), (1135, 730), (1020, 990), (955, 1060), (540, 1245))
  (dx, dy) = each((5, 0), (-5, 0), (0, 5), (0, -5))
  layout = Layout(Mound { ..bare_mound(), stone: 680 }, [wall(500, 600, end.0, end.1)])
  moved = first_wall_after(layout, :finish, dx, dy).to
  (across, down) = (moved.x - end.0, moved.y - end.1)
  expect across * dx + down * dy >= 0 and across.abs() <= 5 and down.abs() <= 5
}

test "no pull overspends or leaves the field" (part: Part, dx: i16, dy: i16) {
  layout = Layout(Mound { ..bare_mound(), stone: 1000 }, walls)
  wall = first_wall_after(layout, part, dx, dy)
  expect cost(wall) <= 680 and is_in_field(wall.from) and is_in_field(wall.to)
}

test "a new wall starts on the grid, and may use all the stone that's left" {
  // The two walls cost 750.
  layout = Layout(Mound { ..bare_mound(), stone: 1000 }, walls)
  expect proposed(layout, :draw(Point { x: 203, y: 1002 }, Point { x: 1103, y: 1002 }))
    == walls[..] + [wall(205, 1000, 425, 1000)]
}
