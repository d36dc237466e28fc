// What's saved of the walls, the site and the bests, and what becomes of it when it's damaged.
import json
import test_tabs { BrowserTab, css, open_blank_tab, open_tab, wait }
import ../helpers { counts, drag, open_mound, open_with_saved, stone_left, title, today, verdict }
import ../puzzles/puzzle { wall }
import ../puzzles/scores { Work }

with test_tabs

const sound_wall = `{"from":{"x":200,"y":600},"to":{"x":300,"y":600}}`
const wall_on_floor = `{"from":{"x":850,"y":1200},"to":{"x":950,"y":1200}}`
const wall_without_y = `{"from":{"x":200,"y":600},"to":{"x":300}}`
const wall_with_a_hole = `{"from":{"x":200,"y":600},"to":{"x":300,"y":}}`

// The first mound has a star, and the second was open last.
fn progress_with(second_walls: Str, best: Str = "350") -> Text {
  `{"last_open":"equal-night","mounds":{"fallen-passage":{"walls":[],"best":160},`
    + `"equal-night":{"walls":[`
    + second_walls
    + `],"best":`
    + best
    + "}}}"
}

fn is_told(tab: BrowserTab) -> Bool { tab.screen().contains("was left out.") }
fn stars(tab: BrowserTab) -> Int { tab.count(css(".is-starred")) }

test "each mound keeps its own walls, through a reload too" {
  tab = open_tab("/")
  drag(tab, 690, 1020, 980, 880)
  open_mound(tab, 3)
  drag(tab, 200, 600, 300, 600)
  tab.reload()
  expect title(tab) == "The Long Day" and stone_left(tab) == "2.9 m" and today(tab) == "Midsummer"
  open_mound(tab, 1)
  expect stone_left(tab) == "2.4 m" and verdict(tab)[0] == "The passage is true."
}

// A page test can't kill the browser. `:unsent` is the one area whose latest texts outlast that.
test "walls and stars are kept where a browser that's killed won't lose them" {
  tab = open_tab("/")
  drag(tab, 720, 1020, 840, 1055)
  kept = json.decode<Saved>(tab.stored(:unsent, "midwinter") else "\{}")
  expect kept.work_on("fallen-passage") == Work { walls: [wall(720, 1020, 840, 1055)], best: 160 }
}

test "an undo is saved" {
  tab = open_tab("/")
  drag(tab, 200, 600, 300, 600)
  tab.click("Undo")
  tab.reload()
  expect stone_left(tab) == "6.0 m"
}

test "the game goes on when the browser's storage is full" {
  tab = open_tab("/")
  tab.set_storage_full(true)
  drag(tab, 200, 600, 300, 600)
  wait(100ms)
  expect stone_left(tab) == "4.7 m"
}

test "saved walls that break a rule are left out" {
  (text, left) = each(
    (`{"from":{"x":200,"y":600},"to":{"x":300,"y":600}}`, "4.7 m"),
    (`{"from":{"x":690,"y":1020},"to":{"x":1060,"y":1020}}`, "6.0 m"),
    (`{"from":{"x":200,"y":600},"to":{"x":1300,"y":600}}`, "6.0 m"),
    (`{"from":{"x":99999}}`, "6.0 m"),
  )
  tab = open_tab("/")
  tab.store(
    each(:unsent, :local),
    "midwinter",
    `{"last_open":"gone","mounds":{"fallen-passage":{"walls":[` + text + "]}}}",
  )
  tab.reload()
  expect stone_left(tab) == left
}

test "walls and bests that the first release saved are still read, and outlast the next save" {
  tab = open_blank_tab()
  tab.store(
    :local,
    "midwinter",
    `{"last_open":"equal-night","mounds":{"fallen-passage":{"walls":[],"best":160},`
      + `"equal-night":{"walls":[{"from":{"x":200,"y":600},"to":{"x":300,"y":600}}],"best":350}}}`,
  )
  tab.visit("/")
  expect title(tab) == "Equal Night" and stone_left(tab) == "7.7 m"
  expect verdict(tab)[1] == "Your best is 3.5 m. A star takes 3.4 m or less."
  expect tab.name_of(css(".is-starred")) == "The Fallen Passage, solved with a star"

  drag(tab, 200, 900, 300, 900)
  tab.reload()
  expect title(tab) == "Equal Night" and stone_left(tab) == "6.4 m"
  expect tab.name_of(css(".is-starred")) == "The Fallen Passage, solved with a star"
}

test "damaged walls cost only those walls, and the page says so until new ones are saved" {
  set_time_limit(120s)
  tab = open_with_saved(
    progress_with(each(wall_without_y, wall_with_a_hole, "{sound_wall},{wall_on_floor}"))
  )
  expect stars(tab) == 1 and is_told(tab)
  expect title(tab) == "Equal Night" and stone_left(tab) == "9.0 m"
  expect verdict(tab)[1] == "Your best is 3.5 m. A star takes 3.4 m or less."
  drag(tab, 200, 600, 300, 600)
  expect not is_told(tab)
  tab.reload()
  expect stone_left(tab) == "7.7 m" and stars(tab) == 1 and not is_told(tab)
  expect verdict(tab)[1] == "Your best is 3.5 m. A star takes 3.4 m or less."
}

test "the notice waits on its own mound, through saves elsewhere and a reload" {
  set_time_limit(120s)
  tab = open_with_saved(progress_with(wall_without_y), area: each(:unsent, :local))
  open_mound(tab, 1)
  expect not is_told(tab)
  tab.click("Add a wall")
  tab.reload()
  open_mound(tab, 2)
  expect tab.is_visible("Saved work on this mound was damaged, and was left out.")
  expect stars(tab) == 1
}

test "a best that can't be read is reported, and leaves the walls standing" {
  set_time_limit(120s)
  tab = open_with_saved(progress_with(sound_wall, best: "[]"))
  expect is_told(tab) and stone_left(tab) == "7.7 m" and stars(tab) == 1
}

test "progress that can't be read at all is reported until new work is saved" {
  set_time_limit(120s)
  tab = open_with_saved("nonsense", area: each(:unsent, :local))
  expect tab.is_visible("Your saved work was damaged, and what couldn't be read was left out.")
  tab.visit("/?walls=a600-900-800-900z")
  open_mound(tab, 2)
  tab.reload()
  expect is_told(tab)
  tab.click("Add a wall")
  expect not is_told(tab)
  tab.reload()
  expect not is_told(tab) and stone_left(tab) == "8.0 m"
}

const the_wall = `{"from":{"x":600,"y":900},"to":{"x":800,"y":900}}`

// The first mound has a star. Open ground has the wall, and a site with a lone spiral.
fn shaped_with(boulder: Str) -> Text {
  `{"last_open":"open-ground","mounds":{"fallen-passage":{"walls":[],"best":160},"open-ground":`
    + `{"site":{"heights":[120,70,40,85,150,175,110,70,115,140,80,35,85],`
    + `"spiral":{"x":900,"y":1300},"marshes":[],"boulders":[`
    + boulder
    + `]},"walls":[`
    + the_wall
    + "]}}}"
}

test "a saved site opens with its walls, and is saved again with new ones" {
  set_time_limit(120s)
  tab = open_with_saved(shaped_with(`{"at":{"x":900,"y":800},"width":120}`))
  expect counts(tab) == [25] and not is_told(tab)
  tab.click("Clear all walls")
  tab.reload()
  expect counts(tab) == [42] and not is_told(tab)
}

test "walls that were saved on open ground before it could be shaped still open" {
  set_time_limit(120s)
  tab = open_with_saved(
    `{"last_open":"open-ground","mounds":{"open-ground":{"walls":[` + the_wall + "]}}}"
  )
  expect counts(tab) == [25, 22, 16] and not is_told(tab)
}

test "a saved site that breaks a rule or can't be read gives the first site, and the notice" {
  set_time_limit(120s)
  tab = open_with_saved(
    shaped_with(
      each(
        `{"at":{"x":900,"y":1100},"width":120}`,
        `{"at":{"x":900,"y":800},"width":9223372036854775807}`,
        `{"at":{"x":900},"width":120}`,
        `{"at":{"x":900,"y":800},"width":}`,
      )
    )
  )
  expect counts(tab) == [33, 32, 31] and stone_left(tab) == "24.0 m"
  expect is_told(tab) and stars(tab) == 1
  drag(tab, 600, 900, 800, 900)
  tab.reload()
  expect counts(tab) == [25, 22, 16] and not is_told(tab) and stars(tab) == 1
}
