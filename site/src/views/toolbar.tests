import test_tabs { css, open_tab }
import ../helpers { begin_drag, drag, open_mound, refusals, selection, stone_left }

with test_tabs

test "a wall can be added, shaped and removed with the keys alone" {
  tab = open_tab("/")
  tab.press("w")
  expect stone_left(tab) == "5.0 m" and selection(tab) == "Wall 1"
  tab.press("shift+up")
  tab.press("n")
  expect selection(tab) == "Wall 1, end A"
  tab.press("shift+left")
  expect stone_left(tab) == "4.5 m"
  tab.press(each("delete", "backspace"))
  expect stone_left(tab) == "6.0 m" and selection(tab) == "Select a wall"
}

test "selecting goes through every wall and end, and round again" {
  tab = open_tab("/")
  tab.click("Add a wall")
  tab.click("Add a wall")
  var seen = List<Text>()
  for _ in 0..4 {
    tab.click(css("#grip"))
    seen.push(selection(tab))
  }

  expect seen == ["Wall 2, end A", "Wall 2, end B", "Wall 1", "Wall 1, end A"]
}

test "each arrow goes the way that it points" {
  tab = open_tab("/")
  (label, left) = each(
    ("Nudge left", "4.8 m"),
    ("Nudge right", "4.5 m"),
    ("Nudge up", "4.8 m"),
    ("Nudge down", "4.5 m"),
  )

  // The wall is a meter long, and points right and down.
  drag(tab, 200, 900, 270, 970)
  for _ in 0..3 { tab.click(label) }
  expect stone_left(tab) == left
}

test "a run of nudges is undone at once, and the wall stays" {
  tab = open_tab("/")
  drag(tab, 200, 900, 300, 900)
  for _ in 0..4 { tab.press("right") }
  expect stone_left(tab) == "4.5 m"
  tab.press("ctrl+z")
  expect stone_left(tab) == "4.7 m"
  tab.press("ctrl+shift+z")
  expect stone_left(tab) == "4.5 m"
}

test "a nudge can't close the way in" {
  tab = open_tab("/")
  drag(tab, 690, 1020, 910, 1020)
  tab.press("shift+right")
  tab.press("shift+right")
  expect refusals(tab) == ["The way in would be too tight. A gap of 75 cm is always enough."]
}

test "a wall isn't added when there's no stone for it" {
  tab = open_tab("/")
  drag(tab, 200, 500, 1500, 500)
  tab.click("Add a wall")
  expect refusals(tab) == ["There isn't enough stone for that."]
}

// These walls cover the far corners, so the last place that's tried for a new one is in a marsh.
test "when there's no stone for a new wall, the marsh doesn't get the blame" {
  tab = open_tab("/")
  open_mound(tab, 6)
  drag(tab, 170, 500, 170, 600)
  drag(tab, 1630, 500, 1630, 600)
  expect stone_left(tab) == "0.8 m"
  tab.click("Add a wall")
  expect refusals(tab) == ["There isn't enough stone for that."]
}

test "a key in the middle of a drag drops the wall that's in hand" {
  tab = open_tab("/")
  (key, left) = each(("escape", "4.7 m"), ("ctrl+z", "6.0 m"), ("delete", "6.0 m"))
  drag(tab, 200, 900, 300, 900)
  begin_drag(tab, 300, 900, 500, 900)
  tab.press(key)
  tab.pointer_up()
  expect stone_left(tab) == left
}
