import test_tabs { open_tab, wait }
import ../helpers { drag, stone_left }

with test_tabs

test "two tabs on one mound follow each other, and can't undo each other's work" {
  (first, second) = (open_tab("/"), open_tab("/"))
  drag(first, 200, 600, 300, 600)
  wait(100ms)
  drag(second, 200, 900, 400, 900)
  wait(100ms)
  expect stone_left(first) == "2.4 m" and stone_left(second) == "2.4 m"
  expect first.is_disabled("Undo") and first.is_disabled("Remove the wall")
}
