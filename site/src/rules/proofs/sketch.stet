// Why an end that's drawn back along its wall can be paid for.
part of sketch

proof fn stays_affordable(before: Segment, after: Segment, allowance: Int) {
  spec longest = allowance - 2 * wall_radius

  require cost(before) <= allowance, allowance % stone_step == 0
  require after.to.x - after.from.x == before.to.x - before.from.x
      and after.to.y - after.from.y == before.to.y - before.from.y
    or after.from.squared_distance(after.to) <= longest * longest
    or after.to.squared_distance(after.from) <= longest * longest

  claim cost(after) <= allowance
}
