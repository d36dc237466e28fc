import test_tabs { css, open_tab, wait }
import ../helpers { touch }

with test_tabs

test "the page scrolls again however a press on the plan ends" {
  tab = open_tab("/")
  tab.resize(1280, 500)
  touch(tab, 200, 900)
  touch(tab, 400, 900, finger: 2)
  match each(0..3) {
    0 => tab.cancel_touch()
    1 => for finger in 1..=2 { tab.finger_up(finger: finger) }
    else => {
      tab.press("?")
      for finger in 1..=2 { tab.finger_up(finger: finger) }
      tab.click("Back to the mound")
    }
  }

  before = tab.bounding_box(css("html")).y
  tab.scroll_by(css(".story"), 0.0, 50.0)
  wait(100ms)
  expect tab.bounding_box(css("html")).y == before - 50.0
}
