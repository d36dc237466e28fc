import test_tabs { css, open_tab, wait }
import ../helpers { today }

with test_tabs

test "the buttons and the keys step through the year, and round its end" {
  tab = open_tab("/")
  tab.click("Previous day")
  expect today(tab) == "1 day before Midwinter" and tab.is_visible("Day 48 of 48")
  tab.click("Next day")
  tab.press_in(css("#ring"), "right")
  expect today(tab) == "1 day after Midwinter"
}

test "the year plays until a day is chosen" {
  tab = open_tab("/")
  tab.set_frame_rate(5)
  tab.click("Play the year")
  wait(1200ms)
  expect today(tab) == "Imbolc"
  tab.click("Next day")
  wait(1s)
  expect today(tab) == "1 day after Imbolc" and tab.is_visible("Play the year")
}
