import test_tabs { css, open_tab }
import ../helpers { begin_drag, stone_left, title }

with test_tabs

test "a wall in hand isn't carried to another mound" {
  tab = open_tab("/")
  begin_drag(tab, 200, 600, 300, 600)
  tab.press_in(css("[role=tab][aria-selected=true]"), "right")
  tab.pointer_up()
  expect title(tab) == "Equal Night" and stone_left(tab) == "9.0 m"
}
