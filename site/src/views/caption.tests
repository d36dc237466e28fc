import test_tabs { css }
import ../helpers {
  caption, click_at, drag, flip_switch, open_mound, open_still, open_with_saved, press_all,
  shows_stray_sightline,
}

with test_tabs

test "the caption follows the play, and a mound that's opened again starts afresh" {
  set_time_limit(120s)
  advice = "Drag on the ground to draw a wall. Block the red lines, and spare the gold."
  about_chalk = "The chalk shows where a wall could stand."
  tab = open_still(:mound(1))
  expect caption(tab) == advice
  tab.click("Hint")
  expect caption(tab) == about_chalk
  drag(tab, 690, 1020, 1060, 1020)
  expect caption(tab) == "The way in would be too tight. A gap of 75 cm is always enough."
  tab.press("escape")
  expect caption(tab) == about_chalk
  tab.press("c")
  expect caption(tab) == "Light on the chosen mornings, and on no others."

  tab.click("Undo")
  tab.click("Sightlines of the Spiral")
  expect tab.is_visible("Build the chalk") and not shows_stray_sightline(tab)
  open_mound(tab, 2)
  expect tab.count(css(".caption p")) == 0
  open_mound(tab, 1)
  expect caption(tab) == advice and shows_stray_sightline(tab)
  expect not tab.is_visible("Build the chalk")
}

test "a notice of lost work gives way to what's selected, and goes when new work is saved" {
  set_time_limit(120s)
  notice = "Saved work on this mound was damaged, and was left out."
  on_floor = `{"from":{"x":850,"y":1200},"to":{"x":950,"y":1200}}`
  tab = open_with_saved(`{"mounds":{"open-ground":{"walls":[` + on_floor + "]}}}")
  tab.click("Open Ground")
  expect caption(tab) == notice
  flip_switch(tab)
  expect caption(tab) == notice
  click_at(tab, 310, 1150)
  expect caption(tab) == "Boulder 1: 128 cm across, at (310, 1150)"
  tab.press("escape")
  expect caption(tab) == notice
  click_at(tab, 310, 1150)
  press_all(tab, "right escape")
  expect caption(tab) == "Shaping. Drag anything that's ringed in blue."
}
