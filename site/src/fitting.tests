// That the page fits its window. scrolling.tests has what only a swipe can reach.
import test_tabs { css, open_blank_tab, open_tab }
import ./helpers { draw, open_mound, open_still, tallies }
import ./puzzles/catalog { puzzles }

with test_tabs

test "the page fits a phone, even with three carvings" {
  tab = open_tab("/")
  tab.resize(360, 740)
  open_mound(tab, 8)
  expect not tab.overflows_horizontally(css("html"))
}

test "at 1280 px, each of the eighth mound's carvings has one line, solved or not" {
  set_time_limit(120s)
  tab = open_still(:mound(8))
  for wall in puzzles[7].solution {
    draw(tab, [wall])
    for box in tab.bounding_boxes(css(".carvings li > span")) { expect box.height < 25.0 }
  }

  expect tallies(tab)[2] == "11 of 11 mornings lit, no others"
  expect not tab.overflows_horizontally(css(".carvings li:last-child .name"))
  expect not tab.overflows_horizontally(css(".carvings"))
}

test "at 360 px, a friend's seal is on the same line as the others" {
  tab = open_tab("/?walls=a600-900-800-900z")
  tab.resize(360, 740)
  seals = tab.bounding_boxes(css(".seal"))
  expect seals.size == 10 and seals.all(seal => seal.y == seals[0].y)
  for i in 1..10 { expect not seals[i].overlaps(seals[i - 1]) }
  expect not tab.overflows_horizontally(css("html"))
}

test "Hint stays put when Build the chalk comes beside it, and both show whole on one line" {
  set_time_limit(120s)
  (width, is_touch) = each((360, false), (360, true), (1280, false))
  tab = open_blank_tab()
  if is_touch { tab.add_touch_screen() }
  tab.visit("/")
  tab.resize(width, 800)
  open_mound(tab, 8)
  alone = tab.bounding_box("Hint")
  tab.click("Hint")
  (hint, build) = (tab.bounding_box("Hint"), tab.bounding_box("Build the chalk"))

  // The words beside it can wrap and move it a little, but a second tap has to land on it.
  expect hint.x == alone.x and hint.y < alone.y + alone.height / 2.0 < hint.y + hint.height
  expect hint.height == alone.height and tab.is_focused("Hint")
  expect build.y == hint.y and build.height == hint.height and build.y + build.height <= 800.0
  expect 0.0 <= build.x and build.x + build.width < hint.x and hint.x + hint.width <= F64(width)
  for words in tab.bounding_boxes(css(".verdict p > *")) {
    expect not words.overlaps(build) and not words.overlaps(hint)
  }

  expect not tab.overflows_horizontally("Hint")
    and not tab.overflows_horizontally("Build the chalk")
  expect not tab.overflows_horizontally(css("html"))
}

test "on a laptop, the plan, its tools and the verdict all fit in the window" {
  tab = open_tab("/")
  open_mound(tab, 8)
  for box in tab.bounding_boxes(css(".toolbar, .verdict")) { expect box.y + box.height <= 800.0 }
  tab.click("Open Ground")
  tab.click("Shape the mound")
  for box in tab.bounding_boxes(css(".toolbar, .verdict")) { expect box.y + box.height <= 800.0 }
}
