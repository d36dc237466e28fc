import test_tabs { css, open_tab, wait }
import ../helpers { click_at, ring_days, tallies, today }

with test_tabs

test "the ring shows which mornings light the carving" {
  tab = open_tab("/")
  expect ring_days(tab, "kept") == [0, 1, 2, 3, 4, 44, 45, 46, 47]

  // Seen from the carving, the edge of the chamber's mouth hides the skyline left of x = 905, which
  // is between the sunrises of days 12 and 13.
  expect ring_days(tab, "stray") == [5, 6, 7, 8, 9, 10, 11, 12, 36, 37, 38, 39, 40, 41, 42, 43]
  expect tallies(tab) == ["9 of 9 mornings lit, 16 stray"]
}

test "dragging round the ring turns the year, and stops when it's let go" {
  tab = open_tab("/")
  tab.point_at(css("#ring"), 140.0, 0.0)
  tab.pointer_down()
  expect today(tab) == "Spring Equinox"
  tab.point_at(css("#ring"), -100.0, -100.0)
  expect today(tab) == "Samhain"
  tab.pointer_up()
  tab.point_at(css("#ring"), 0.0, 140.0)
  expect today(tab) == "Samhain"
}

test "the ring runs clockwise from Midwinter, and its hand is on today's cell" {
  tab = open_tab("/")
  tab.set_frame_rate(5)
  tab.press_in(css("#ring"), "pageup")
  wait(2s)
  (ring, imbolc) = (tab.bounding_box(css("#ring")), tab.bounding_box(css("[data-day='6']")))
  expect imbolc.x > ring.x + ring.width * 0.65 and imbolc.y < ring.y + ring.height * 0.3
  expect tab.bounding_box(css(".hand path")).overlaps(imbolc)
}

test "the ring's keys go round the year's end, and the sky keeps to the half that they reached" {
  tab = open_tab("/")
  tab.focus(css("#ring"))
  for (key, day) in [
    ("pagedown", "Samhain"),
    ("end", "1 day before Midwinter"),
    ("home", "Midwinter"),
    ("pagedown", "Samhain"),
  ] {
    tab.press(key)
    expect today(tab) == day
  }

  click_at(tab, 925, 200)
  expect today(tab) == "Autumn Equinox"
}
