import ../puzzles/puzzle { wall }
import ./samples { bare_mound }

test "a wall costs its length and its two ends, rounded up to 10 cm" {
  expect cost(wall(0, 0, 300, 400)) == 530
  expect cost(wall(0, 0, 300, 401)) == 540
}

test "no wall costs less than a meter" {
  expect cost(wall(7, 7, 7, 7)) == 100
  expect cost(wall(0, 0, 70, 0)) == 100 and cost(wall(0, 0, 71, 0)) == 110
}

test "the last of the stone can be used, and no more" {
  mound = Mound { ..bare_mound(), stone: 260 }
  first = wall(500, 600, 600, 600)
  expect Layout(mound, [first, wall(500, 700, 600, 700)]).stone_used() == 260
  expect Layout(mound, [first, wall(500, 700, 601, 700)]) fails :out_of_stone
}

test "a wall can't cross the floor, even with both ends off it" {
  expect Layout(bare_mound(), [wall(600, 1135, 1100, 1135)]) fails :on_floor
  expect Layout(bare_mound(), [wall(600, 1134, 1100, 1134)]).walls.size == 1
}

test "a wall can't stand in a marsh, or outside the field" {
  mound = Mound { ..bare_mound(), marshes: [Disc { center: Point { x: 500, y: 700 }, radius: 80 }] }
  expect Layout(mound, [wall(300, 700, 420, 700)]) fails :in_marsh
  expect Layout(mound, [wall(300, 439, 420, 500)]) fails :outside_field
  expect Layout(mound, [wall(1600, 500, 1701, 500)]) fails :outside_field
}

test "the wall that would seal the chamber is refused" {
  sides = [wall(700, 1100, 700, 1400), wall(700, 1400, 1020, 1400), wall(1020, 1400, 1020, 1100)]
  expect Layout(bare_mound(), sides + [wall(700, 1100, 910, 1100)]).walls.size == 4
  expect Layout(bare_mound(), sides + [wall(700, 1100, 940, 1100)]) fails :no_way_in
}

test "a wall right across the field can be walked round" {
  expect Layout(bare_mound(), [wall(100, 900, 1700, 900)]).route.size > 2
  expect Layout(bare_mound(), [wall(400, 440, 400, 1400)]).route.size > 2
}

test "each refusal's message names its own limit" {
  words = ["field", "floor", "marsh", "stone", "way in"]
  (refusal, word) = each(
    (Refusal.outside_field, "field"),
    (Refusal.on_floor, "floor"),
    (Refusal.in_marsh, "marsh"),
    (Refusal.out_of_stone, "stone"),
    (Refusal.no_way_in, "way in"),
  )
  expect words.filter(it => refusal.message.contains(it)) == [word]
}
