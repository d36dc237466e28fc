import test_tabs { BrowserTab, css, open_tab }
import ../helpers { drag, open_mound, stone_left, title, verdict }

with test_tabs

const link = "/?walls=a600-900-800-900_1000-800-1200-900z"
const early_link = "/?walls=600-900-800-900"

fn friends_in_row(tab: BrowserTab) -> Int { tab.count(css("[role=tab]")) - 9 }

test "a friend's puzzle doesn't take over a reload, and stays in the row without its link" {
  tab = open_tab(link)
  open_mound(tab, 3)
  drag(tab, 200, 600, 300, 600)
  tab.reload()
  expect title(tab) == "The Long Day" and stone_left(tab) == "2.9 m" and friends_in_row(tab) == 1
  tab.visit("/")
  expect title(tab) == "The Long Day" and friends_in_row(tab) == 1
  tab.visit(link)
  expect title(tab) == "A Friend's Passage"
  tab.reload()
  expect title(tab) == "A Friend's Passage" and stone_left(tab) == "6.2 m"
}

test "a newer link takes the older one's place, whose walls wait for its link" {
  tab = open_tab(link)
  drag(tab, 200, 600, 300, 600)
  expect stone_left(tab) == "4.9 m"
  tab.visit(early_link)
  expect friends_in_row(tab) == 1 and stone_left(tab) == "2.9 m"
  expect verdict(tab)[1] == "Use 2.3 m of stone or less to earn a star."
  tab.visit(link)
  expect stone_left(tab) == "4.9 m"
}
