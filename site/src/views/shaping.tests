import test_tabs { css, open_tab }
import ../helpers {
  caption, counts, drag, flip_switch, open_mound, open_still, press_all, stone_left, title, today,
}

with test_tabs

test "only open ground has the switch, and it goes off when you leave" {
  set_time_limit(120s)
  tab = open_tab("/?walls=a600-900-800-900z")
  for _ in 0..2 {
    press_all(tab, "s b")
    expect not tab.is_visible("Shape the mound") and not tab.is_visible("Start again")
    expect tab.is_enabled("Add a wall") and tab.is_disabled("Undo")
    open_mound(tab, 1)
  }

  tab.click("Open Ground")
  expect caption(tab).starts_with("Building.") and tab.is_disabled("Start again")
  flip_switch(tab)
  expect tab.is_checked("Shape the mound") and caption(tab).starts_with("Shaping.")
  open_mound(tab, 1)
  expect tab.is_enabled("Add a wall")
  tab.click("Open Ground")
  expect not tab.is_checked("Shape the mound")
}

test "a whole site can be shaped with the keys alone" {
  set_time_limit(120s)
  tab = open_still(:open_ground)
  press_all(tab, "s n n delete n n backspace n shift+right shift+right")
  press_all(tab, "right right right right up up")
  expect caption(tab) == "Spiral: at (900, 1300)" and counts(tab) == [48]
  tab.press("b")

  // `press` would take this for the sign that joins two keys.
  tab.key_down("+")
  tab.key_up("+")
  press_all(tab, "= = - shift+down shift+down shift+down")
  expect caption(tab) == "Boulder 4: 120 cm across, at (900, 800)" and counts(tab) == [42]
  press_all(tab, "m shift+left left -")
  expect caption(tab) == "Marsh 1: 190 cm across, at (845, 600)"
  press_all(tab, "3 2")
  expect caption(tab) == "Waves: at (900, 1370)" and counts(tab).size == 3
  press_all(tab, "escape shift+n shift+up down left delete")
  expect caption(tab) == "Hill 13: 130 cm high"
  press_all(tab, "s w")
  expect stone_left(tab) == "23.0 m" and title(tab) == "Open Ground" and today(tab) == "Midwinter"
}

test "each button does what it says" {
  set_time_limit(120s)
  tab = open_still(:shaping)
  tab.click("Add a marsh")
  for (label, width, x, y) in [
    ("Nudge left", 200, 895, 650), ("Nudge up", 200, 895, 645), ("Make it wider", 210, 895, 645),
    ("Nudge right", 210, 900, 645), ("Nudge down", 210, 900, 650),
    ("Make it narrower", 200, 900, 650),
  ] {
    tab.click(label)
    expect caption(tab) == "Marsh 1: {width} cm across, at ({x}, {y})"
  }

  tab.click(css("#grip"))
  expect tab.is_disabled("Remove it")
    and tab.is_disabled("Nudge left")
    and tab.is_enabled("Nudge up")
  tab.click("Undo")
  tab.click(css("#grip"))
  expect tab.is_disabled("Make it wider") and not tab.is_visible("Put back the Spiral")
  tab.click("Remove it")
  expect counts(tab) == [32, 31]
  tab.click("Put back the Spiral")
  expect counts(tab) == [33, 32, 31] and caption(tab) == "Spiral: at (780, 1310)"
}

test "while the switch is on, no key or button moves a wall" {
  set_time_limit(120s)
  tab = open_still(:open_ground)
  drag(tab, 600, 900, 800, 900)
  flip_switch(tab)
  press_all(tab, "w shift+right delete n shift+n down")
  expect tab.is_disabled("Clear all walls") and not tab.is_visible("Add a wall")
  expect stone_left(tab) == "21.7 m" and counts(tab) == [25, 22, 16]
}
