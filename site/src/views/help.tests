import test_tabs { css, open_tab, role }
import ../helpers { begin_drag, point_at, stone_left, today }

with test_tabs

test "the help opens and closes, and keys do nothing behind it" {
  tab = open_tab("/")
  tab.press(".")
  tab.click("How to play")
  expect tab.has_text(role(:dialog), "Drag on the ground")
  tab.press(".")
  tab.click("Back to the mound")
  expect not tab.is_visible(role(:dialog)) and today(tab) == "1 day after Midwinter"
}

test "the help explains Build the chalk, and lists its key" {
  tab = open_tab("/")
  tab.click("How to play")
  expect tab.has_text(role(:dialog), "“Build the chalk”, or the C key")
  expect tab.texts(css("dl.shortcuts *")).has("Build the chalk")
}

test "the help explains shaping, and lists its keys" {
  tab = open_tab("/")
  tab.click("How to play")
  for words in ["Shaping the mound", "Add a boulder", "Put back the Waves", "Make it wider"] {
    expect tab.has_text(css("dialog"), words)
  }
}

test "opening the help in the middle of a drag ends it" {
  tab = open_tab("/")
  begin_drag(tab, 1600, each(200, 600), 1600, 700)
  tab.press("?")
  tab.pointer_up()
  tab.click("Back to the mound")
  point_at(tab, 300, 900)
  expect today(tab) == "Midwinter" and stone_left(tab) == "6.0 m"
}
