import test_tabs { css, open_tab, wait }
import ../helpers { color_at, drag, shows_stray_sightline, stone_left, tallies, today }

with test_tabs

test "a wall is drawn by dragging, and is paid for in stone" {
  tab = open_tab("/")
  expect stone_left(tab) == "6.0 m" and color_at(tab, 320, 1007).r < 110
  drag(tab, 200, 1000, 500, 1000)
  expect stone_left(tab) == "2.7 m" and color_at(tab, 320, 1007).r > 150
  expect tab.name_of(css("#plan")) == "Plan of the mound, with 1 wall"
  (heap, left) = (tab.bounding_box(css(".heap")), tab.bounding_box(css(".heap div")))
  expect (left.width / heap.width).is_near(2.7 / 6.0, 0.01)
}

test "a stray morning has a red sightline, until it's hidden or blocked" {
  tab = open_tab("/")
  expect shows_stray_sightline(tab)
  tab.click("Sightlines of the Spiral")
  expect not shows_stray_sightline(tab)
  tab.click("Sightlines of the Spiral")
  expect shows_stray_sightline(tab)
  drag(tab, 700, 950, 780, 950)
  expect not shows_stray_sightline(tab)
}

test "the visitor walks into the chamber once the passage is right" {
  tab = open_tab("/")
  tab.set_frame_rate(2)
  expect color_at(tab, 40, 700).r == 74 and color_at(tab, 720, 1220).r > 150

  // At y = 880, day 5's line is at x = 986 and day 4's is at 1010. The wall's tip reaches 1000.
  drag(tab, 690, 1020, 980, 880)
  expect tallies(tab) == ["9 of 9 mornings lit, no others"]
  wait(5s)

  // That's the visitor's hair. The year is playing, so the carving is dark by now.
  expect color_at(tab, 720, 1220).r == 74
}

// The sun is up and to the right, so a shadow falls down and to the left.
test "a wall's shadow falls away from the sun" {
  tab = open_tab("/")
  (behind, before) = (color_at(tab, 250, 1060).b, color_at(tab, 430, 940).b)
  drag(tab, 250, 1000, 400, 1000)
  tab.press("escape")
  expect color_at(tab, 250, 1060).b < behind - 25 and color_at(tab, 430, 940).b == before
}

test "the beam and the carving follow the day" {
  tab = open_tab("/")
  tab.click("Sightlines of the Spiral")
  expect color_at(tab, 1300, 600).r > 180 and color_at(tab, 640, 1348).r > 240
  expect tab.name_of(css(".carvings li > svg")) == "Lit today"

  tab.point_at(css("#ring"), 0.0, 140.0)
  tab.pointer_down()
  tab.pointer_up()
  wait(1s)
  expect color_at(tab, 1300, 600).r < 120 and color_at(tab, 640, 1348).r < 60
  expect tab.name_of(css(".carvings li > svg")) == "Dark today"
}

test "stray light shows on the carving too, from a sun that's on that day's sunrise" {
  tab = open_tab("/")
  tab.set_frame_rate(5)
  expect color_at(tab, 915, 195).b < 200
  tab.press_in(css("#ring"), "pageup")
  tab.press("pageup")
  wait(2s)
  expect today(tab) == "Spring Equinox" and color_at(tab, 915, 195).b > 230
  expect color_at(tab, 640, 1348).r > 240 and tab.count(css(".emblem.lit")) == 1
  tab.press("right")
  wait(1s)
  expect color_at(tab, 640, 1348).r < 60 and tab.count(css(".emblem.lit")) == 0
}
