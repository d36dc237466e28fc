import test_tabs { BrowserTab, TabStorageArea, css, open_tab }
import ../helpers { drag, stone_left, title, verdict }

with test_tabs

const sound_wall = `{"from":{"x":200,"y":600},"to":{"x":300,"y":600}}`
const wall_on_floor = `{"from":{"x":850,"y":1200},"to":{"x":950,"y":1200}}`
const wall_without_y = `{"from":{"x":200,"y":600},"to":{"x":300}}`
const wall_with_a_hole = `{"from":{"x":200,"y":600},"to":{"x":300,"y":}}`

// The first mound has a star, and the second was open last.
fn progress_with(second_walls: Str, best: Str = "350") -> Text {
  `{"last_open":"equal-night","mounds":{"fallen-passage":{"walls":[],"best":160},`
    + `"equal-night":{"walls":[`
    + second_walls
    + `],"best":`
    + best
    + "}}}"
}

fn open_on(text: Str, area: TabStorageArea = :unsent) -> BrowserTab {
  tab = open_tab("/")
  tab.store(area, "midwinter", text)
  tab.reload()
  tab
}

fn is_told(tab: BrowserTab) -> Bool { tab.screen().contains("was left out.") }
fn stars(tab: BrowserTab) -> Int { tab.count(css(".is-starred")) }

test "damaged walls cost only those walls, and the page says so until new ones are saved" {
  tab = open_on(
    progress_with(each(wall_without_y, wall_with_a_hole, "{sound_wall},{wall_on_floor}"))
  )
  expect stars(tab) == 1 and is_told(tab)
  expect title(tab) == "Equal Night" and stone_left(tab) == "9.0 m"
  expect verdict(tab)[1] == "Your best is 3.5 m. A star takes 3.4 m or less."
  drag(tab, 200, 600, 300, 600)
  expect not is_told(tab)
  tab.reload()
  expect stone_left(tab) == "7.7 m" and stars(tab) == 1 and not is_told(tab)
  expect verdict(tab)[1] == "Your best is 3.5 m. A star takes 3.4 m or less."
}
