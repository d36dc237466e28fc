// Getting about the page on a touch screen. Places here are in the window's pixels.
import test_tabs { BoundingBox, BrowserTab, css }
import ./helpers { finger_drag, open_touch_screen, saved_walls, stone_left }
import ./puzzles/puzzle { wall }

with test_tabs

data Screen { tab: BrowserTab, width: Int, height: Int }

fn open_screen(width: Int, height: Int) -> Screen {
  Screen { tab: open_touch_screen(width, height), width, height }
}

fn Screen.scrolled(self) -> F64 { -@tab.bounding_box(css("html")).y }

fn Screen.shows_all_of(self, target: Str) -> Bool {
  box = @tab.bounding_box(target)
  box.x >= 0.0
    and box.y >= 0.0
    and box.x + box.width <= F64(@width)
    and box.y + box.height <= F64(@height)
}

fn Screen.swipe(self, x: F64, y: F64, down: F64) {
  scrolled = @scrolled()
  @tab.finger_down(css("html"), x, scrolled + y)
  @tab.finger_move(css("html"), x, scrolled + (y + down).clamp(1.0, F64(@height - 1)))
  @tab.finger_up()
}

// Swipes from the middle of a patch of 44 px that's clear of the plan and the ring. Returns false
// if the page didn't move.
fn Screen.scroll(self, down: F64) -> Bool {
  taken = @tab.bounding_boxes(css("#plan, #ring"))
  before = @scrolled()
  for gap in 0..=@height - 44 by 4 {
    y = if down > 0.0 { gap } else { @height - 44 - gap }
    for x in 0..=@width - 44 by 4 {
      patch = BoundingBox { x: F64(x), y: F64(y), width: 44.0, height: 44.0 }
      if taken.any(box => box.overlaps(patch)) { continue }
      @swipe(patch.x + 22.0, patch.y + 22.0, down)
      return @scrolled() != before
    }
  }

  panic("there's nowhere to swipe, {before} px down the page")
}

// Swipes to the foot of the page and back. Returns the targets that were never wholly in view.
fn Screen.missed_by_swiping(self, targets: [Text]) -> List<Text> {
  var unseen = targets.filter(target => not @shows_all_of(target))
  while @scroll(-75.0) { unseen.retain(target => not @shows_all_of(target)) }
  while @scroll(150.0) {}
  expect @scrolled() == 0.0 and @shows_all_of(css(".mounds"))
  expect not @tab.overflows_horizontally(css("html"))
  unseen
}

test "on a phone that's held sideways, swipes reach everything, and a drag still draws" {
  set_time_limit(240s)
  (width, height) = each((844, 390), (740, 360), (667, 375), (932, 430))
  screen = open_screen(width, height)
  tab = screen.tab
  expect screen.missed_by_swiping([css("#plan"), "Undo", "Hint", css("#ring")]) == []
  expect stone_left(tab) == "6.0 m" and tab.is_disabled("Undo")
  finger_drag(tab, 600, 900, 800, 900)
  expect saved_walls(tab) == [wall(600, 900, 800, 900)]

  tab.click("Open Ground")
  expect screen.missed_by_swiping([css("#plan"), "Shape the mound", "Share"]) == []
}

// Each layout is tightest at one of its limits, so these are on both sides of each.
test "on any touch screen, swipes bring the whole plan and each control into view" {
  set_time_limit(240s)
  (width, height) = each(
    (320, 320),
    (360, 740),
    (639, 320),
    (640, 320),
    (640, 639),
    (640, 640),
    (900, 561),
    (900, 900),
    (901, 560),
    (901, 561),
    (1400, 320),
  )
  screen = open_screen(width, height)
  screen.tab.click("Open Ground")
  expect screen.missed_by_swiping([css("#plan"), "Shape the mound", "Undo", css("#ring"), "Share"])
    == []
}

test "a swipe in the margin beside the plan builds nothing" {
  screen = open_screen(390, 844)
  plan = screen.tab.bounding_box(css("#plan"))
  screen.swipe(5.0, plan.y + 200.0, -70.0)
  expect stone_left(screen.tab) == "6.0 m"
}

// The browser gives the plan a touch that only lands near it.
test "no swipe that begins off the plan changes a wall, however near it begins" {
  set_time_limit(240s)
  (width, height) = each((390, 844), (844, 390), (1024, 768))
  screen = open_screen(width, height)
  tab = screen.tab
  finger_drag(tab, 100, 600, 100, 700)
  for gap in [1.0, 4.0, 9.0] {
    for side in 0..3 {
      while screen.scroll(150.0) {}
      BoundingBox { x, y, width: across, height: down } = tab.bounding_box(css("#plan"))
      starts = [
        (x - gap, y + down * 0.43),
        (x + across + gap, y + down * 0.7),
        (x + across * 0.2, y + down + gap),
      ]
      screen.swipe(starts[side].0, starts[side].1, -70.0)
      expect saved_walls(tab) == [wall(100, 600, 100, 700)]
    }
  }
}
