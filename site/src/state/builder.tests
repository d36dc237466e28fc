import test_tabs { css, open_tab }
import ../helpers { click_at, drag, open_mound, refusals, selection, stone_left }

with test_tabs

test "a wall can be added, shaped and removed with the keys alone" {
  tab = open_tab("/")
  tab.press("w")
  expect stone_left(tab) == "5.0 m" and selection(tab) == "Wall 1"
  tab.press("shift+up")
  tab.press("n")
  expect selection(tab) == "Wall 1, end A"
  tab.press("shift+left")
  expect stone_left(tab) == "4.5 m"
  tab.press(each("delete", "backspace"))
  expect stone_left(tab) == "6.0 m" and selection(tab) == "Select a wall"
}

test "selecting goes through every wall and end, and round again" {
  tab = open_tab("/")
  tab.click("Add a wall")
  tab.click("Add a wall")
  var seen = List<Text>()
  for _ in 0..4 {
    tab.click(css("#grip"))
    seen.push(selection(tab))
  }

  expect seen == ["Wall 2, end A", "Wall 2, end B", "Wall 1", "Wall 1, end A"]
}

test "a wall isn't added when there's no stone for it" {
  tab = open_tab("/")
  drag(tab, 200, 500, 1500, 500)
  tab.click("Add a wall")
  expect refusals(tab) == ["There isn't enough stone for that."]
}

// These walls cover the far corners, so the last place that's tried for a new one is in a marsh.
test "when there's no stone for a new wall, the marsh doesn't get the blame" {
  tab = open_tab("/")
  open_mound(tab, 6)
  drag(tab, 170, 500, 170, 600)
  drag(tab, 1630, 500, 1630, 600)
  expect stone_left(tab) == "0.8 m"
  tab.click("Add a wall")
  expect refusals(tab) == ["There isn't enough stone for that."]
}

test "removing and clearing can be undone and redone" {
  tab = open_tab("/")
  drag(tab, 200, 900, 300, 900)
  drag(tab, 200, 1100, 400, 1100)
  click_at(tab, 250, 900)
  tab.click("Remove the wall")
  expect stone_left(tab) == "3.7 m" and tab.is_disabled("Remove the wall")
  tab.click("Clear all walls")
  expect stone_left(tab) == "6.0 m"
  tab.click("Undo")
  tab.click("Undo")
  expect stone_left(tab) == "2.4 m"
  tab.click("Redo")
  expect stone_left(tab) == "3.7 m"
}
