// The steps that walls and sites keep to.
import ./geometry { Segment }

// Things are drawn, and moved, in steps of this many centimeters.
pub const grid = 5

pub fn snapped(centimeters: Int) -> Int {
  claim result % grid == 0 and 2 * (result - centimeters).abs() <= grid

  (centimeters + grid / 2).floor_div(grid) * grid
}

// A wall that's off the grid is one that nobody else could draw.
pub spec fn is_on_grid(wall: Segment) -> Bool {
  is_whole_steps(wall.from.x, wall.from.y) and is_whole_steps(wall.to.x, wall.to.y)
}

pub spec fn is_whole_steps(x: Int, y: Int) -> Bool { x % grid == 0 and y % grid == 0 }
