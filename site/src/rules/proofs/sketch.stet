// Why an end that's drawn back along its wall comes within reach, and can be paid for.
part of sketch

proof fn shrinking_fits(x: Int, y: Int, longest: Int, length: Int) {
  spec (new_x, new_y) = (x * longest / length, y * longest / length)

  require longest >= 0, length > 0, x * x + y * y <= length * length

  claim new_x * new_x + new_y * new_y <= longest * longest

  rounding_is_inward(x * longest, length)
  rounding_is_inward(y * longest, length)
}

proof fn rounding_is_inward(n: Int, divisor: Int) {
  require divisor > 0
  claim (n / divisor * divisor) * (n / divisor * divisor) <= n * n
}

proof fn stays_affordable(before: Segment, after: Segment, allowance: Int) {
  spec longest = allowance - 2 * wall_radius

  require cost(before) <= allowance, allowance % stone_step == 0
  require after.to.x - after.from.x == before.to.x - before.from.x
      and after.to.y - after.from.y == before.to.y - before.from.y
    or after.from.squared_distance(after.to) <= longest * longest
    or after.to.squared_distance(after.from) <= longest * longest

  claim cost(after) <= allowance
}
