import test_tabs { css, open_tab }
import ../helpers { drag, point_at, saved_walls, slide, stone_left, today, touch }
import ../puzzles/puzzle { wall }

with test_tabs

test "a click moves no wall, even if the window changes size under it" {
  tab = open_tab("/")
  drag(tab, 200, 900, 500, 900)
  point_at(tab, 350, 900)
  tab.pointer_down()
  plan = tab.bounding_box(css("#plan"))
  tab.resize(1400, 800)
  shift = tab.bounding_box(css("#plan")).x - plan.x
  expect shift > 20.0
  tab.point_at(css("#plan"), plan.width * 350.0 / 1800.0 - shift + 1.0, plan.height * 0.6)
  tab.pointer_up()
  expect saved_walls(tab) == [wall(200, 900, 500, 900)]
}

test "a touch that's interrupted builds nothing, and the next one works" {
  tab = open_tab("/")
  touch(tab, 200, 1000)
  slide(tab, 400, 1000)
  expect stone_left(tab) == "3.7 m"
  tab.cancel_touch()
  expect stone_left(tab) == "6.0 m"
  drag(tab, 200, 1000, 300, 1000)
  expect stone_left(tab) == "4.7 m"
}

test "dragging in the sky moves the sun, and builds nothing" {
  tab = open_tab("/")
  drag(tab, 1600, 200, 925, 800)
  expect today(tab) == "Spring Equinox" and stone_left(tab) == "6.0 m"
}
