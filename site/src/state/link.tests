import test_tabs { css, open_tab }
import ../helpers { drag, stone_left, title }

with test_tabs

test "a damaged link says so, and opens the first mound" {
  tab = open_tab("/?walls=700-900-8")
  expect tab.has_text(css(".toast"), "That link doesn't hold a puzzle.")
  expect title(tab) == "The Fallen Passage"
}

test "a link whose site breaks a rule gives the warning, and the page goes on working" {
  set_time_limit(120s)
  boulders = each("120-900-1100", "200-900-870_100-735-965_100-1065-965")
  tab = open_tab(
    "/?walls=a600-900-800-900h120-70-40-85-150-175-110-70-115-140-80-35-85"
      + "s780-1310w900-1360u1020-1310b128-310-1150_104-1500-1090_64-1420-1190_{boulders}mz"
  )
  expect tab.has_text(css(".toast"), "That link doesn't hold a puzzle.")
  drag(tab, 200, 600, 300, 600)
  expect title(tab) == "The Fallen Passage" and stone_left(tab) == "4.7 m"
}
