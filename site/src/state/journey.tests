import json
import test_tabs { css, open_blank_tab, open_tab, wait }
import ../helpers { begin_drag, drag, open_mound, open_still, stone_left, title, today, verdict }
import ../puzzles/puzzle { wall }
import ../puzzles/scores { Saved, Work }

with test_tabs

test "each mound keeps its own walls, through a reload too" {
  tab = open_tab("/")
  drag(tab, 690, 1020, 980, 880)
  open_mound(tab, 3)
  drag(tab, 200, 600, 300, 600)
  tab.reload()
  expect title(tab) == "The Long Day" and stone_left(tab) == "2.9 m" and today(tab) == "Midsummer"
  open_mound(tab, 1)
  expect stone_left(tab) == "2.4 m" and verdict(tab)[0] == "The passage is true."
}

// A page test can't kill the browser. `:unsent` is the one area whose latest texts outlast that.
test "walls and stars are kept where a browser that's killed won't lose them" {
  tab = open_tab("/")
  drag(tab, 720, 1020, 840, 1055)
  kept = json.decode<Saved>(tab.stored(:unsent, "midwinter") else "\{}")
  expect kept.work_on("fallen-passage") == Work { walls: [wall(720, 1020, 840, 1055)], best: 160 }
}

test "an undo is saved" {
  tab = open_tab("/")
  drag(tab, 200, 600, 300, 600)
  tab.click("Undo")
  tab.reload()
  expect stone_left(tab) == "6.0 m"
}

test "a wall in hand isn't carried to another mound" {
  tab = open_tab("/")
  begin_drag(tab, 200, 600, 300, 600)
  tab.press_in(css("[role=tab][aria-selected=true]"), "right")
  tab.pointer_up()
  expect title(tab) == "Equal Night" and stone_left(tab) == "9.0 m"
}

test "after a wall is added by key, the arrows move it and not the row of mounds" {
  tab = open_tab("/")
  open_mound(tab, 2)
  tab.press("w")
  tab.press("right")
  expect title(tab) == "Equal Night" and stone_left(tab) == "8.0 m"
}

test "saved walls that break a rule are left out" {
  (text, left) = each(
    (`{"from":{"x":200,"y":600},"to":{"x":300,"y":600}}`, "4.7 m"),
    (`{"from":{"x":690,"y":1020},"to":{"x":1060,"y":1020}}`, "6.0 m"),
    (`{"from":{"x":200,"y":600},"to":{"x":1300,"y":600}}`, "6.0 m"),
    (`{"from":{"x":99999}}`, "6.0 m"),
  )
  tab = open_tab("/")
  tab.store(
    each(:unsent, :local),
    "midwinter",
    `{"last_open":"gone","mounds":{"fallen-passage":{"walls":[` + text + "]}}}",
  )
  tab.reload()
  expect stone_left(tab) == left
}

test "walls and bests that the first release saved are still read, and outlast the next save" {
  tab = open_blank_tab()
  tab.store(
    :local,
    "midwinter",
    `{"last_open":"equal-night","mounds":{"fallen-passage":{"walls":[],"best":160},`
      + `"equal-night":{"walls":[{"from":{"x":200,"y":600},"to":{"x":300,"y":600}}],"best":350}}}`,
  )
  tab.visit("/")
  expect title(tab) == "Equal Night" and stone_left(tab) == "7.7 m"
  expect verdict(tab)[1] == "Your best is 3.5 m. A star takes 3.4 m or less."
  expect tab.name_of(css(".is-starred")) == "The Fallen Passage, solved with a star"

  drag(tab, 200, 900, 300, 900)
  tab.reload()
  expect title(tab) == "Equal Night" and stone_left(tab) == "6.4 m"
  expect tab.name_of(css(".is-starred")) == "The Fallen Passage, solved with a star"
}

test "two tabs on one mound follow each other, and can't undo each other's work" {
  (first, second) = (open_tab("/"), open_tab("/"))
  drag(first, 200, 600, 300, 600)
  wait(100ms)
  drag(second, 200, 900, 400, 900)
  wait(100ms)
  expect stone_left(first) == "2.4 m" and stone_left(second) == "2.4 m"
  expect first.is_disabled("Undo") and first.is_disabled("Remove the wall")
}

test "the game goes on when the browser's storage is full" {
  tab = open_tab("/")
  tab.set_storage_full(true)
  drag(tab, 200, 600, 300, 600)
  wait(100ms)
  expect stone_left(tab) == "4.7 m"
}

test "Clear can be undone after a look at another mound, which has steps of its own" {
  tab = open_still(:mound(1))
  drag(tab, 720, 1020, 840, 1055)
  tab.click("Clear all walls")
  open_mound(tab, 2)
  drag(tab, 200, 600, 300, 600)
  open_mound(tab, 1)
  expect tab.is_enabled("Undo")
  tab.click("Undo")
  expect stone_left(tab) == "4.4 m" and verdict(tab)[0] == "The passage is true."
  open_mound(tab, 2)
  tab.click("Undo")
  expect stone_left(tab) == "9.0 m"
  open_mound(tab, 1)
  open_mound(tab, 2)
  tab.click("Redo")
  expect stone_left(tab) == "7.7 m"

  tab.reload()
  expect stone_left(tab) == "7.7 m" and tab.is_disabled("Undo")
}
