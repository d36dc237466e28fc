import ../rules/sketch { proposed }
import ./puzzle { at }

test "a gift gives a quarter more stone than its maker used, and a star for matching them" {
  gift = read_gift("700-900-870-900_1000-800-1000-900") else panic("it's a good code")
  expect gift.solution == [wall(700, 900, 870, 900), wall(1000, 800, 1000, 900)]
  expect gift.thrifty == 330 and gift.mound.stone == 420
}

// A link holds only walls, so a change to open ground would change every puzzle that's been sent.
test "a link still asks for the mornings that it did when it was sent" {
  gift = read_gift("700-900-870-900_1000-800-1000-900") else panic("it's a good code")
  expect gift.mound.carvings.map(carving => carving.days.filter(day => day <= 24))
    == [[0, 1, 2, 3, 4, 5, 6, 9, 10], [4, 5, 6, 7, 8, 9, 11, 12, 18, 19], [9, 10, 12, 13, 14, 15]]
  expect [0, 4, 8, 12, 16, 20, 24].map(day => gift.mound.horizon.sunrise(day).x)
    == [1602, 1520, 1289, 913, 570, 258, 172]
}

test "a gift can be made with all of the stone" {
  gift = read_gift("300-440-1470-440_300-600-1470-600") else panic("it's a good code")
  expect gift.thrifty == open_ground.mound.stone and gift.mound.stone == 3000
}

test "a friend can copy a wall that ended where the maker's stone ran out, and earn the star" {
  // These leave 2.1 m, and the maker takes them away afterward.
  others = [wall(100, 1400, 100, 440), wall(1700, 440, 1700, 1400), wall(200, 1300, 380, 1300)]
  made = proposed(Layout(open_ground.mound, others), :draw(at(915, 700), at(1315, 675)))[3]
  gift = gift_of(Layout(open_ground.mound, [made])) else panic("it shades a morning")

  copied = Layout(gift.mound, proposed(Layout(gift.mound, []), :draw(made.from, made.to)))
  expect survey(gift.mound, copied.walls).is_solved and copied.stone_used() <= gift.thrifty
}

test "a link keeps the id that its walls had in an early link, and no part of it is a puzzle" {
  code = "a600-900-800-900_1000-800-1200-900z"
  expect read_gift(code)?.id == "gift-600-900-800-900_1000-800-1200-900"
  expect read_gift(code.first_bytes(each(0..code.size))) is none
}

test "a damaged code gives no puzzle" {
  expect read_gift(
    each(
      "",
      "_",
      "700-900-870",
      "700-900-870-900-5",
      "700-900-870-x",
      "700-900-870--900",
      "700-900-870-99999",
    )
  ) is none
}

test "walls that break a rule, or shade nothing, give no puzzle" {
  (on_floor, sealing, idle) = (
    "800-1190-1000-1190",
    "690-1050-700-940_700-940-1100-940_1100-940-1110-1050",
    "200-1350-300-1350",
  )
  expect read_gift(each(on_floor, sealing, idle)) is none
}

test "no text makes reading a code panic" (code: Text) { _ = read_gift(code) }

type Across = Int where 500 <= it <= 1300
type Down = Int where 440 <= it <= 940

test "whatever is built survives the link, and its own walls solve it" (
  ends: [(Across, Down, Across, Down); 2],
) {
  walls = ends.map(((x1, y1, x2, y2)) => wall(x1, y1, x2, y2))
  gift = gift_of(Layout(open_ground.mound, walls)) else return
  expect read_gift(code_of(walls)) == gift and read_gift(list_of(walls)) == gift
  expect gift_with_id(gift.id) == gift
  expect survey(gift.mound, Layout(gift.mound, gift.solution).walls).is_solved
}
