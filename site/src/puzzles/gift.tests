import ../rules/samples { round }
import ../rules/sketch { proposed }
import ./ground { open_ground }
import ./puzzle { at }

test "a gift gives a quarter more stone than its maker used, and a star for matching them" {
  gift = read_gift("700-900-870-900_1000-800-1000-900") else panic("it's a good code")
  expect gift.solution == [wall(700, 900, 870, 900), wall(1000, 800, 1000, 900)]
  expect gift.thrifty == 330 and gift.mound.stone == 420
}

// These links hold only walls, so a change to the first site would change all of their puzzles.
test "a link still asks for the mornings that it did when it was sent" {
  gift = read_gift("700-900-870-900_1000-800-1000-900") else panic("it's a good code")
  expect gift.mound.carvings.map(carving => carving.days.filter(day => day <= 24))
    == [[0, 1, 2, 3, 4, 5, 6, 9, 10], [4, 5, 6, 7, 8, 9, 11, 12, 18, 19], [9, 10, 12, 13, 14, 15]]
  expect [0, 4, 8, 12, 16, 20, 24].map(day => gift.mound.horizon.sunrise(day).x)
    == [1602, 1520, 1289, 913, 570, 258, 172]
}

test "a gift can be made with all of the stone" {
  gift = read_gift("300-440-1470-440_300-600-1470-600") else panic("it's a good code")
  expect gift.thrifty == open_ground.mound.stone and gift.mound.stone == 3000
}

test "a friend can copy a wall that ended where the maker's stone ran out, and earn the star" {
  // These leave 2.1 m, and the maker takes them away afterward.
  others = [wall(100, 1400, 100, 440), wall(1700, 440, 1700, 1400), wall(200, 1300, 380, 1300)]
  made = proposed(Layout(open_ground.mound, others), :draw(at(915, 700), at(1315, 675)))[3]
  gift = gift_of(first_site, Layout(open_ground.mound, [made])) else panic("it shades a morning")

  copied = Layout(gift.mound, proposed(Layout(gift.mound, []), :draw(made.from, made.to)))
  expect survey(gift.mound, copied.walls).is_solved and copied.stone_used() <= gift.thrifty
}

test "a link keeps the id that its walls had in an early link, and no part of it is a puzzle" {
  code = "a600-900-800-900_1000-800-1200-900z"
  expect read_gift(code)?.id == "gift-600-900-800-900_1000-800-1200-900"
  expect read_gift(code.first_bytes(each(0..code.size))) is none
}

test "a damaged code gives no puzzle" {
  expect read_gift(
    each(
      "",
      "_",
      "700-900-870",
      "700-900-870-900-5",
      "700-900-870-x",
      "700-900-870--900",
      "700-900-870-99999",
    )
  ) is none
}

test "walls that break a rule, or shade nothing, give no puzzle" {
  (on_floor, sealing, idle) = (
    "800-1190-1000-1190",
    "690-1050-700-940_700-940-1100-940_1100-940-1110-1050",
    "200-1350-300-1350",
  )
  expect read_gift(each(on_floor, sealing, idle)) is none
}

test "no text makes reading a code panic" (code: Text) { _ = read_gift(code) }

type Across = Int where 500 <= it <= 1300
type Down = Int where 440 <= it <= 940

test "whatever is built survives the link, and its own walls solve it" (
  ends: [(Across, Down, Across, Down); 2],
) {
  walls = ends.map(((x1, y1, x2, y2)) => wall(x1, y1, x2, y2))
  gift = gift_of(first_site, Layout(open_ground.mound, walls)) else return
  expect read_gift(code_of(first_site, walls)) == gift and read_gift(list_of(walls)) == gift
  expect gift_with_id(gift.id) == gift
  expect survey(gift.mound, Layout(gift.mound, gift.solution).walls).is_solved
}

const the_wall = wall(600, 900, 800, 900)

const lone_code = "a600-900-800-900h120-70-40-85-150-175-110-70-115-140-80-35-85"
  + "s900-1300wub128-310-1150_104-1500-1090_64-1420-1190_120-900-800mz"

test "a link to a shaped site keeps its code, and its puzzle is set there" {
  boulders = first_site.boulders + [round(900, 800, 120)]
  site = Site { ..first_site, spiral: at(900, 1300), waves: none, sun: none, boulders }
  expect code_of(site, [the_wall]) == lone_code
  gift = read_gift(lone_code) else panic("it's a good code")
  expect gift.id == "gift-{lone_code}" and gift.mound.boulders == mound_on(site).boulders
  expect gift.mound.carvings.map(it => (it.at, it.days.size)) == [(at(900, 1300), 25)]
  expect gift.mound.stone == 290 and gift.thrifty == 230
}

test "no cut of a shaped link is a puzzle, even without its first letter" {
  for size in 0..lone_code.size { expect read_gift(lone_code.first_bytes(size)) is none }
  expect read_gift(lone_code[1..each(lone_code.size - 1, lone_code.size)]) is none
}

test "the first site gives the link and the id that it always has, however it's written" {
  expect code_of(first_site, [the_wall]) == "a600-900-800-900z"
  expect read_gift("a600-900-800-900h{site_code(first_site)}z")?.id == "gift-600-900-800-900"
}

test "a link whose site is damaged, or breaks a rule, gives no puzzle" {
  (good, bad) = each(
    ("120-900-800", "120-900-1100"),
    ("120-900-800", "200-900-870_100-735-965_100-1065-965"),
    ("120-900-800", "210-900-800"),
    ("120-900-800", "9223372036854775807-900-800"),
    ("120-900-800", "120-900"),
    ("s900-1300", "s"),
    ("s900-1300", "s900-1380"),
    ("wu", "w900-1360u"),
    ("mz", "m200-700-785z"),
    ("h120-", "h225-"),
    ("h120-", "h"),
    ("h120-", "h120-120-"),
    ("a600-900-800-900", "a"),
  )
  expect read_gift(lone_code.replace(good, bad)) is none
}

type Steps = Int where 0 <= it <= 44
type Spots = List<(Steps, Steps)> where it.size <= 8

test "whatever is shaped survives the link, and the maker's wall earns its star" (
  heights: [Steps; 13],
  has_waves: Bool,
  boulders: Spots,
  marshes: Spots,
) {
  var site = Site { ..first_site, waves: if has_waves { at(900, 1190) } else { none } }
  for i, height in heights { site.heights[i] = height * 5 }
  site.boulders = boulders.map(((x, size)) => round(300 + x * 25, 600, 60 + size / 3 * 10))
  site.marshes = marshes.map(((y, size)) => round(1400, 700 + y * 10, 120 + size / 2 * 10))
  gift = gift_of(site, layout_on(site, [the_wall])) else return
  expect read_gift(code_of(site, [the_wall])) == gift and gift_with_id(gift.id) == gift
  copied = Layout(gift.mound, [the_wall])
  expect survey(gift.mound, copied.walls).is_solved and copied.stone_used() <= gift.thrifty
}
