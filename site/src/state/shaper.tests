// The claims say what each change to a site does. These check that a pointer asks for the right
// one.
import random
import test_tabs { BrowserTab, TestColor, css, open_tab, wait }
import ../helpers {
  begin_drag, caption, click_at, color_at, counts, drag, draw_the_wall, flip_switch, open_mound,
  open_still, open_touch_screen, point_at, press_all, put, refusals, shape_lone_spiral, share,
  slide, stone_left, tallies, today, touch,
}

with test_tabs

test "a drag moves or resizes what's held, and is one step" {
  set_time_limit(120s)
  tab = open_still(:shaping)
  drag(tab, 300, 1140, 500, 740)
  expect caption(tab) == "Boulder 1: 128 cm across, at (510, 750)"
  drag(tab, 640, 750, 660, 900)
  expect caption(tab) == "Boulder 1: 160 cm across, at (510, 750)"
  drag(tab, 780, 1310, 900, 1200)
  expect caption(tab) == "Spiral: at (900, 1200)"
  drag(tab, 450, 255, 500, 20)
  expect caption(tab) == "Hill 4: 220 cm high" and today(tab) == "Midwinter"
  for _ in 0..4 { tab.click("Undo") }
  expect tab.is_disabled("Undo") and tab.is_disabled("Start again")
}

test "the light and the way in follow a feature that's still in hand" {
  set_time_limit(120s)
  tab = open_still(:shaping)
  begin_drag(tab, 780, 1310, 900, 1200)
  expect counts(tab) == [48, 32, 31] and tab.is_disabled("Undo")
  tab.press("escape")
  tab.pointer_up()
  expect counts(tab) == [33, 32, 31] and tab.is_disabled("Undo")

  before = trail(tab)
  begin_drag(tab, 310, 1150, 310, 1250)
  expect trail(tab) == before
  point_at(tab, 310, 820)
  expect trail(tab) != before and caption(tab) == "Boulder 1: 128 cm across, at (310, 820)"
}

// A line of colors across the visitor's route, well away from any boulder or its shadow.
fn trail(tab: BrowserTab) -> List<TestColor> {
  List.filled_by(16, i => color_at(tab, 470 + i * 4, 880 + i * 2))
}

test "a drag that's refused turns red, says why and alters nothing" {
  set_time_limit(120s)
  tab = open_still(:shaping)
  begin_drag(tab, 310, 1150, 600, 1150)
  expect refusals(tab) == [] and color_at(tab, 600, 1150).r < color_at(tab, 600, 1150).g + 40
  tab.pointer_up()
  begin_drag(tab, 600, 1150, 650, 1150)
  expect color_at(tab, 630, 1150).r > color_at(tab, 630, 1150).g + 40
  tab.pointer_up()
  expect refusals(tab) == ["A boulder can't touch the chamber's floor."]
  tab.press("left")
  expect caption(tab) == "Boulder 1: 128 cm across, at (595, 1150)"
}

test "a drag shapes only while the switch is on, and builds only while it's off" {
  set_time_limit(120s)
  tab = open_still(:open_ground)
  drag(tab, 600, 900, 800, 900)
  drag(tab, 310, 1150, 410, 1150)
  expect stone_left(tab) == "20.4 m" and color_at(tab, 1500, 1038).b < 200
  flip_switch(tab)
  expect color_at(tab, 1500, 1038).b > 200
  drag(tab, 700, 900, 700, 600)
  drag(tab, 1200, 600, 1400, 600)
  expect stone_left(tab) == "20.4 m" and counts(tab) == [25, 22, 16]
  drag(tab, 310, 1150, 310, 1000)
  expect caption(tab) == "Boulder 1: 128 cm across, at (310, 1000)" and stone_left(tab) == "20.4 m"
  drag(tab, 1600, 40, 925, 40)
  expect today(tab) == "Spring Equinox"
}

test "a key or another tab in the middle of a drag never drops the wrong thing" {
  set_time_limit(240s)
  tab = open_still(:shaping)
  drag(tab, 1420, 1190, 1420, 1290)
  begin_drag(tab, 1420, 1290, 1420, 800)
  (key, steps) = each(("s", 1), ("ctrl+z", 0), ("delete", 2), ("b", 2), ("up", 2), ("", 0))
  if key == "" {
    open_still(:open_ground).click("Start again")
    wait(100ms)
  } else {
    tab.press(key)
  }

  tab.pointer_up()
  if key == "up" {
    expect caption(tab) == "Boulder 3: 64 cm across, at (1420, 800)"
  }

  for _ in 0..steps { tab.click("Undo") }
  expect tab.is_disabled("Undo") and tab.is_disabled("Start again")
}

test "on a phone a finger can shape, and a touch that's interrupted changes nothing" {
  set_time_limit(120s)
  tab = open_touch_screen(360, 740)
  tab.tap("Open Ground")
  tab.tap("Shape the mound")
  touch(tab, 1400, 1230)
  slide(tab, 900, 900)
  tab.cancel_touch()
  expect caption(tab) == "Boulder 3: 64 cm across, at (1420, 1190)" and tab.is_disabled("Undo")
  touch(tab, 470, 230)
  slide(tab, 470, 0)
  touch(tab, 310, 1150, finger: 2)
  tab.finger_up(finger: 2)
  tab.finger_up()
  expect caption(tab) == "Hill 4: 220 cm high"
  press_all(tab, "escape n delete n delete")
  expect tab.is_visible("Put back the Waves") and not tab.overflows_horizontally(css("html"))
  for box in tab.bounding_boxes(css(".site button")) {
    expect box.width >= 30.0 and box.x + box.width <= 360.0 and box.y + box.height <= 740.0
  }
}

test "a lone carving and a new boulder change the calendar, but only a wall makes a puzzle" {
  set_time_limit(120s)
  tab = open_still(:open_ground)
  shape_lone_spiral(tab)
  expect counts(tab) == [42] and stone_left(tab) == "24.0 m" and tab.is_disabled("Share")
  draw_the_wall(tab)
  expect counts(tab) == [25] and tab.is_enabled("Share")
}

test "a carving stops 185 cm from the middle, and 70 cm from another" {
  set_time_limit(120s)
  tab = open_still(:shaping)
  press_all(tab, "n n down down down")
  expect caption(tab) == "Waves: at (900, 1375)" and counts(tab)[1] == 30
  tab.click("Nudge down")
  expect refusals(tab) == ["The Waves can't be over 185 cm from the chamber's middle."]
  tab.click("Undo")
  drag(tab, 780, 1310, 830, 1360)
  expect caption(tab) == "Spiral: at (830, 1360)" and counts(tab) == [35, 32, 31]
  tab.click("Nudge right")
  expect refusals(tab) == ["The Spiral would be too near the Waves. Carvings keep 70 cm apart."]
  expect counts(tab) == [35, 32, 31]
}

test "a marsh and a wall can't touch, whichever moves, and Undo takes them back in turn" {
  set_time_limit(120s)
  tab = open_still(:open_ground)
  draw_the_wall(tab)
  flip_switch(tab)
  put(tab, "marsh", 200, 700, 780)
  expect counts(tab) == [25, 22, 16]
  tab.click("Nudge down")
  expect refusals(tab) == ["The marsh won't bear a wall."]
  flip_switch(tab)
  expect refusals(tab) == []
  press_all(tab, "n up")
  expect refusals(tab) == ["The marsh won't bear a wall."]
  tab.click("Remove the wall")
  flip_switch(tab)
  drag(tab, 700, 780, 700, 900)
  expect caption(tab) == "Marsh 1: 200 cm across, at (700, 900)"
  for left in ["24.0 m", "21.7 m"] {
    tab.click("Undo")
    click_at(tab, 700, 780)
    expect caption(tab) == "Marsh 1: 200 cm across, at (700, 780)" and stone_left(tab) == left
  }
}

test "neither a boulder nor a wall can close the last way in" {
  set_time_limit(120s)
  too_tight = "The way in would be too tight. A gap of 75 cm is always enough."
  tab = open_still(:shaping)
  put(tab, "boulder", 200, 900, 870)
  tab.click("Nudge down")
  expect refusals(tab) == ["A boulder can't touch the chamber's floor."]
  put(tab, "boulder", 100, 735, 965)
  expect counts(tab) == [15, 14, 8]
  put(tab, "boulder", 100, 1065, 965)
  expect refusals(tab) == [too_tight]
  tab.click("Remove it")
  flip_switch(tab)
  drag(tab, 1010, 930, 1100, 1020)
  expect refusals(tab) == [too_tight] and counts(tab) == [15, 14, 8] and stone_left(tab) == "24.0 m"
}

test "Clear leaves the site, Start again is one step, and another tab's shaping is followed" {
  set_time_limit(120s)
  tab = open_still(:open_ground)
  shape_lone_spiral(tab)
  draw_the_wall(tab)
  tab.click("Clear all walls")
  expect counts(tab) == [42]
  tab.click("Start again")
  expect counts(tab) == [33, 32, 31]
  open_mound(tab, 1)
  tab.click("Open Ground")
  for lit in [42, 25] {
    tab.click("Undo")
    expect counts(tab) == [lit]
  }

  is_away = each(false, true)
  if is_away { open_mound(tab, 1) }
  second = open_still(:shaping)
  click_at(second, 900, 800)
  second.click("Remove it")
  wait(100ms)
  if is_away { tab.click("Open Ground") }
  expect counts(tab) == [31] and tab.is_disabled("Undo") and tab.is_disabled("Redo")
}

test "after any run of keys and drags, a reload and a friend both get the same mornings" {
  set_time_limit(480s)
  tab = open_still(:shaping)
  keys = "n n shift+n b m 1 2 3 - = up shift+left shift+down delete ctrl+z ctrl+shift+z s w".words()
    .list()
  var dice = random.new(each(1, 2))
  for _ in 0..120 {
    if dice.chance(0.25) {
      (x, y) = (dice.between(300, 1500), dice.between(200, 1350))
      drag(tab, x, y, x + dice.between(-250, 250), y + dice.between(-150, 140))
    } else {
      tab.press(keys[dice.below(keys.size)])
    }
  }

  (lit, left) = (counts(tab), stone_left(tab))
  tab.reload()
  expect counts(tab) == lit and stone_left(tab) == left and caption(tab).starts_with("Building.")
  friend = open_tab(share(tab), browser: "friend")
  expect tallies(friend).size == lit.size
  for i, tally in tallies(friend) {
    expect tally.starts_with(
      if lit[i] == 0 { "Asks for no light" } else { "{lit[i]} of {lit[i]} " }
    )
  }
}

test "a run of nudges is one step, a run of widths is another, and a refusal is none" {
  set_time_limit(120s)
  tab = open_still(:shaping)
  press_all(tab, "b - - - - -")
  expect refusals(tab) == ["A boulder has to be from 60 to 200 cm across."]
  press_all(tab, "up up up")
  for expected in ["60 cm across, at (900, 650)", "100 cm across, at (900, 650)"] {
    press_all(tab, "ctrl+z n n n n n n n")
    expect caption(tab) == "Boulder 4: {expected}"
  }

  tab.click("Undo")
  expect tab.is_disabled("Undo") and tab.is_disabled("Start again")
}

test "there's room for 12 boulders and 8 marshes, and no more" {
  set_time_limit(120s)
  tab = open_still(:shaping)
  for _ in 0..9 { tab.click("Add a boulder") }
  expect caption(tab).starts_with("Boulder 12:")
  tab.click("Add a boulder")
  expect refusals(tab) == ["There can't be more than 12 boulders."]
  for _ in 0..8 { tab.click("Add a marsh") }
  expect caption(tab).starts_with("Marsh 8:")
  tab.click("Add a marsh")
  expect refusals(tab) == ["There can't be more than 8 marshes."] and stone_left(tab) == "24.0 m"
}
