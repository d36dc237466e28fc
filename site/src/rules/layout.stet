// The player's walls. A Layout can only be made here, so no handler can build one that breaks a
// rule.
import ./corridor { can_be_searched, find_corridor, has_no_roomy_way_in, is_corridor }
import ./geometry { Point, Segment, are_apart }
import ./mound { Disc, Mound, wall_radius }

// The ground that can be built on. A path runs all the way round it.
pub const field_left = 100
pub const field_right = 1700
pub const field_top = 440
pub const field_bottom = 1400

// Stone is counted in steps of 10 cm.
pub const stone_step = 10

// Without this, a scattering of posts would always be cheaper than a wall.
const least_cost = 100

pub type Layout {
  pub readonly mound: Mound,
  pub readonly walls: List<Segment>,
  pub readonly route: List<Point>,
}
  // The walls never take more stone than there is.
  claim @walls.sum(cost) <= @mound.stone
  // Every wall stands in the field, and off the chamber's floor and the marshes.
  claim every wall in @walls { can_stand(wall, @mound) }
  // A person can always walk into the chamber.
  claim is_corridor(@route, @mound, @walls)
  // The search finds that way in, so walls that stand now can be built again.
  claim find_corridor(@mound, @walls) is not none

pub table Refusal | message: Str {
  outside_field   | "Walls have to stay inside the field."
  on_floor        | "The chamber's floor has to be left clear."
  in_marsh        | "The marsh won't bear a wall."
  out_of_stone    | "There isn't enough stone for that."
  no_way_in       | "The way in would be too tight. A gap of 75 cm is always enough."
}

pub spec fn is_true_of(refusal: Refusal, mound: Mound, walls: [Segment]) -> Bool {
  match refusal {
    :outside_field => any wall in walls { not is_inside_field(wall) }
    :on_floor => any wall in walls { not is_off(wall, mound.chamber) }
    :in_marsh => any wall in walls { not is_off_marshes(wall, mound) }
    :out_of_stone => walls.sum(cost) > mound.stone
    :no_way_in => find_corridor(mound, walls) is none
      and if can_be_searched(mound) { has_no_roomy_way_in(mound, walls) }
  }
}

pub fn Layout.new(mound: Mound, walls: [Segment]) -> Layout fails Refusal {
  claim if succeeds { result.mound == mound and result.walls == walls }

  // Walls are only refused for a reason, and it's the one that the player is given.
  claim if fails why { is_true_of(why, mound, walls) }

  for wall in walls {
    if bad_ground(wall, mound) is some(refusal) { fail refusal }
  }

  if walls.sum(cost) > mound.stone { fail Refusal.out_of_stone }
  route = find_corridor(mound, walls) else fail Refusal.no_way_in
  Layout { mound, walls, route }
}

pub fn Layout.stone_used(self) -> Int { @walls.sum(cost) }

// A wall costs its length from tip to tip, rounded up, and never less than a meter.
pub fn cost(wall: Segment) -> Int {
  spec spine = result - 2 * wall_radius
  spec dx = wall.to.x - wall.from.x
  spec dy = wall.to.y - wall.from.y
  spec squared_length = dx * dx + dy * dy
  claim result >= least_cost and result % stone_step == 0 and spine * spine >= squared_length
  claim result == least_cost or (spine - stone_step) * (spine - stone_step) < squared_length

  squared = wall.from.squared_distance(wall.to)
  root = squared.isqrt()
  length = if root * root == squared { root } else { root + 1 }
  max(length.round_up(stone_step) + 2 * wall_radius, least_cost)
}

spec fn can_stand(wall: Segment, mound: Mound) -> Bool {
  is_inside_field(wall) and is_off(wall, mound.chamber) and is_off_marshes(wall, mound)
}

pub spec fn is_inside_field(wall: Segment) -> Bool {
  every end in [wall.from, wall.to] {
    field_left <= end.x <= field_right and field_top <= end.y <= field_bottom
  }
}

spec fn is_off_marshes(wall: Segment, mound: Mound) -> Bool {
  every marsh in mound.marshes { is_off(wall, marsh) }
}

spec fn is_off(wall: Segment, disc: Disc) -> Bool {
  are_apart(wall, Segment { from: disc.center, to: disc.center }, disc.radius + wall_radius)
}

fn bad_ground(wall: Segment, mound: Mound) -> Refusal? {
  claim (result is none) == can_stand(wall, mound)

  if not (is_in_field(wall.from) and is_in_field(wall.to)) { return :outside_field }
  if overlaps(wall, mound.chamber) { return :on_floor }
  if mound.marshes.any(marsh => overlaps(wall, marsh)) { return :in_marsh }
  none
}

pub fn is_in_field(point: Point) -> Bool {
  field_left <= point.x <= field_right and field_top <= point.y <= field_bottom
}

fn overlaps(wall: Segment, disc: Disc) -> Bool {
  not wall.clears(disc.spine(), disc.radius + wall_radius)
}
