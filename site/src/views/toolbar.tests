import test_tabs { open_tab }
import ../helpers { drag, stone_left }

with test_tabs

test "each arrow goes the way that it points" {
  tab = open_tab("/")
  (label, left) = each(
    ("Nudge left", "4.8 m"),
    ("Nudge right", "4.5 m"),
    ("Nudge up", "4.8 m"),
    ("Nudge down", "4.5 m"),
  )

  // The wall is a meter long, and points right and down.
  drag(tab, 200, 900, 270, 970)
  for _ in 0..3 { tab.click(label) }
  expect stone_left(tab) == left
}
