// Why an end that's drawn back along its wall can be paid for, and takes the last of the stone.
part of sketch

// A length with this square is less than a step short of `longest`.
spec fn is_nearly(squared: Int, longest: Int) -> Bool {
  longest < grid or squared > (longest - grid) * (longest - grid)
}

proof fn step_leaves_nearly(anchor: Point, before: Point, after: Point, longest: Int) {
  require longest >= 0, anchor.squared_distance(before) > longest * longest
  require (after.x - before.x).abs() <= grid, (after.y - before.y).abs() <= grid
  require after.x == before.x or after.y == before.y
  claim is_nearly(anchor.squared_distance(after), longest)

  step_adds_little(after.x - anchor.x, after.y - anchor.y, before.x - after.x, longest)
  step_adds_little(after.y - anchor.y, after.x - anchor.x, before.y - after.y, longest)
}

proof fn step_adds_little(along: Int, aside: Int, step: Int, longest: Int) {
  require -grid <= step <= grid
  claim is_nearly(along * along + aside * aside, longest)
    or (along + step) * (along + step) + aside * aside <= longest * longest
}

proof fn stays_affordable(before: Segment, after: Segment, allowance: Int) {
  spec longest = allowance - 2 * wall_radius

  require cost(before) <= allowance, allowance % stone_step == 0
  require after.to.x - after.from.x == before.to.x - before.from.x
      and after.to.y - after.from.y == before.to.y - before.from.y
    or after.from.squared_distance(after.to) <= longest * longest
    or after.to.squared_distance(after.from) <= longest * longest

  claim cost(after) <= allowance
}
