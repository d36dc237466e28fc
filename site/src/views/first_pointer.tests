import test_tabs { css, open_tab }
import ../helpers { slide, stone_left, today, touch }

with test_tabs

// Each is an element, and the places on it of the Spring Equinox, Midsummer and Midwinter.
const dials = [
  ("#ring", (140.0, 0.0), (0.0, 140.0), (0.0, -140.0)),
  ("#plan", (407.0, 80.0), (10.0, 80.0), (780.0, 80.0)),
]

test "wherever the year is dragged, it follows the first finger alone, until that one lifts" {
  (dial, spring, summer, winter) = dials[each(0..dials.size)]
  (tab, target) = (open_tab("/"), css(dial))
  tab.finger_down(target, spring.0, spring.1)
  tab.finger_down(target, summer.0, summer.1, finger: 2)
  expect today(tab) == "Spring Equinox"
  tab.finger_move(target, winter.0, winter.1, finger: 2)
  expect today(tab) == "Spring Equinox"
  tab.finger_up(finger: 2)
  tab.finger_move(target, summer.0, summer.1)
  expect today(tab) == "Midsummer"

  if each(true, false) { tab.finger_up() } else { tab.cancel_touch() }
  tab.finger_down(target, winter.0, winter.1, finger: 3)
  expect today(tab) == "Midwinter"
}

test "the ring can be turned again after the help has opened under a finger" {
  tab = open_tab("/")
  tab.finger_down(css("#ring"), 140.0, 0.0)
  tab.press("?")
  tab.finger_up()
  tab.click("Back to the mound")
  tab.finger_down(css("#ring"), 0.0, 140.0, finger: 2)
  expect today(tab) == "Midsummer"
}

test "a second finger doesn't disturb the first" {
  tab = open_tab("/")
  touch(tab, 200, 1000)
  slide(tab, 300, 1000)
  touch(tab, 1400, 600, finger: 2)
  slide(tab, 1500, 800, finger: 2)
  tab.finger_up(finger: 2)
  slide(tab, 400, 1000)
  tab.finger_up()
  expect stone_left(tab) == "3.7 m"
}
