import test_tabs { css, open_blank_tab, open_tab, wait }
import ./helpers { color_at, draw, open_mound, open_still, ring_days, tallies, today }
import ./puzzles/catalog { puzzles }

with test_tabs

test "the ring shows which mornings light the carving" {
  tab = open_tab("/")
  expect ring_days(tab, "kept") == [0, 1, 2, 3, 4, 44, 45, 46, 47]

  // Seen from the carving, the edge of the chamber's mouth hides the skyline left of x = 905, which
  // is between the sunrises of days 12 and 13.
  expect ring_days(tab, "stray") == [5, 6, 7, 8, 9, 10, 11, 12, 36, 37, 38, 39, 40, 41, 42, 43]
  expect tallies(tab) == ["9 of 9 mornings lit, 16 stray"]
}

test "dragging round the ring turns the year, and stops when it's let go" {
  tab = open_tab("/")
  tab.point_at(css("#ring"), 140.0, 0.0)
  tab.pointer_down()
  expect today(tab) == "Spring Equinox"
  tab.point_at(css("#ring"), -100.0, -100.0)
  expect today(tab) == "Samhain"
  tab.pointer_up()
  tab.point_at(css("#ring"), 0.0, 140.0)
  expect today(tab) == "Samhain"
}

// Each is an element, and the places on it of the Spring Equinox, Midsummer and Midwinter.
const dials = [
  ("#ring", (140.0, 0.0), (0.0, 140.0), (0.0, -140.0)),
  ("#plan", (407.0, 80.0), (10.0, 80.0), (780.0, 80.0)),
]

test "wherever the year is dragged, it follows the first finger alone, until that one lifts" {
  (dial, spring, summer, winter) = dials[each(0..dials.size)]
  (tab, target) = (open_tab("/"), css(dial))
  tab.finger_down(target, spring.0, spring.1)
  tab.finger_down(target, summer.0, summer.1, finger: 2)
  expect today(tab) == "Spring Equinox"
  tab.finger_move(target, winter.0, winter.1, finger: 2)
  expect today(tab) == "Spring Equinox"
  tab.finger_up(finger: 2)
  tab.finger_move(target, summer.0, summer.1)
  expect today(tab) == "Midsummer"

  if each(true, false) { tab.finger_up() } else { tab.cancel_touch() }
  tab.finger_down(target, winter.0, winter.1, finger: 3)
  expect today(tab) == "Midwinter"
}

test "the ring can be turned again after the help has opened under a finger" {
  tab = open_tab("/")
  tab.finger_down(css("#ring"), 140.0, 0.0)
  tab.press("?")
  tab.finger_up()
  tab.click("Back to the mound")
  tab.finger_down(css("#ring"), 0.0, 140.0, finger: 2)
  expect today(tab) == "Midsummer"
}

test "the buttons and the keys step through the year, and round its end" {
  tab = open_tab("/")
  tab.click("Previous day")
  expect today(tab) == "1 day before Midwinter" and tab.is_visible("Day 48 of 48")
  tab.click("Next day")
  tab.press_in(css("#ring"), "right")
  expect today(tab) == "1 day after Midwinter"
}

test "the year plays until a day is chosen" {
  tab = open_tab("/")
  tab.set_frame_rate(5)
  tab.click("Play the year")
  wait(1200ms)
  expect today(tab) == "Imbolc"
  tab.click("Next day")
  wait(1s)
  expect today(tab) == "1 day after Imbolc" and tab.is_visible("Play the year")
}

test "the beam and the carving follow the day" {
  tab = open_tab("/")
  tab.click("Sightlines of the Spiral")
  expect color_at(tab, 1300, 600).r > 180 and color_at(tab, 640, 1348).r > 240
  expect tab.name_of(css(".carvings li > svg")) == "Lit today"

  tab.point_at(css("#ring"), 0.0, 140.0)
  tab.pointer_down()
  tab.pointer_up()
  wait(1s)
  expect color_at(tab, 1300, 600).r < 120 and color_at(tab, 640, 1348).r < 60
  expect tab.name_of(css(".carvings li > svg")) == "Dark today"
}

test "the ring runs clockwise from Midwinter, and its hand is on today's cell" {
  tab = open_tab("/")
  tab.set_frame_rate(5)
  tab.press_in(css("#ring"), "pageup")
  wait(2s)
  (ring, imbolc) = (tab.bounding_box(css("#ring")), tab.bounding_box(css("[data-day='6']")))
  expect imbolc.x > ring.x + ring.width * 0.65 and imbolc.y < ring.y + ring.height * 0.3
  expect tab.bounding_box(css(".hand path")).overlaps(imbolc)
}

test "stray light shows on the carving too, from a sun that's on that day's sunrise" {
  tab = open_tab("/")
  tab.set_frame_rate(5)
  expect color_at(tab, 915, 195).b < 200
  tab.press_in(css("#ring"), "pageup")
  tab.press("pageup")
  wait(2s)
  expect today(tab) == "Spring Equinox" and color_at(tab, 915, 195).b > 230
  expect color_at(tab, 640, 1348).r > 240 and tab.count(css(".emblem.lit")) == 1
  tab.press("right")
  wait(1s)
  expect color_at(tab, 640, 1348).r < 60 and tab.count(css(".emblem.lit")) == 0
}

test "the page fits a phone, even with three carvings" {
  tab = open_tab("/")
  tab.resize(360, 740)
  open_mound(tab, 8)
  expect not tab.overflows_horizontally(css("html"))
}

test "at 1280 px, each of the eighth mound's carvings has one line, solved or not" {
  set_time_limit(120s)
  tab = open_still(:mound(8))
  for wall in puzzles[7].solution {
    draw(tab, [wall])
    for box in tab.bounding_boxes(css(".carvings li > span")) { expect box.height < 25.0 }
  }

  expect tallies(tab)[2] == "11 of 11 mornings lit, no others"
  expect not tab.overflows_horizontally(css(".carvings li:last-child .name"))
  expect not tab.overflows_horizontally(css(".carvings"))
}

test "at 360 px, a friend's seal is on the same line as the others" {
  tab = open_tab("/?walls=a600-900-800-900z")
  tab.resize(360, 740)
  seals = tab.bounding_boxes(css(".seal"))
  expect seals.size == 10 and seals.all(seal => seal.y == seals[0].y)
  for i in 1..10 { expect not seals[i].overlaps(seals[i - 1]) }
  expect not tab.overflows_horizontally(css("html"))
}

test "Hint stays put when Build the chalk comes beside it, and both show whole on one line" {
  set_time_limit(120s)
  (width, is_touch) = each((360, false), (360, true), (1280, false))
  tab = open_blank_tab()
  if is_touch { tab.add_touch_screen() }
  tab.visit("/")
  tab.resize(width, 800)
  open_mound(tab, 8)
  alone = tab.bounding_box("Hint")
  tab.click("Hint")
  (hint, build) = (tab.bounding_box("Hint"), tab.bounding_box("Build the chalk"))

  // The words beside it can wrap and move it a little, but a second tap has to land on it.
  expect hint.x == alone.x and hint.y < alone.y + alone.height / 2.0 < hint.y + hint.height
  expect hint.height == alone.height and tab.is_focused("Hint")
  expect build.y == hint.y and build.height == hint.height and build.y + build.height <= 800.0
  expect 0.0 <= build.x and build.x + build.width < hint.x and hint.x + hint.width <= F64(width)
  for words in tab.bounding_boxes(css(".verdict p > *")) {
    expect not words.overlaps(build) and not words.overlaps(hint)
  }

  expect not tab.overflows_horizontally("Hint")
    and not tab.overflows_horizontally("Build the chalk")
  expect not tab.overflows_horizontally(css("html"))
}

test "on a laptop, the plan, its tools and the verdict all fit in the window" {
  tab = open_tab("/")
  open_mound(tab, 8)
  for box in tab.bounding_boxes(css(".toolbar, .verdict")) { expect box.y + box.height <= 800.0 }
  tab.click("Open Ground")
  tab.click("Shape the mound")
  for box in tab.bounding_boxes(css(".toolbar, .verdict")) { expect box.y + box.height <= 800.0 }
}

test "no run of clicks and keys makes the page panic" {
  set_time_limit(120s)
  tab = open_tab("/")
  tab.set_frame_rate(2)
  tab.run_random_steps(60)
}
