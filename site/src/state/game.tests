import random
import test_tabs { BrowserTab, css, open_tab, wait }
import ../helpers { drag, open_mound, open_still, press_all, saved_walls, stone_left, verdict }

with test_tabs

// What a tab should know of one puzzle: how many walls stood after each step, and where it is now.
data Steps { counts: List<Int> = [0], now: Int = 0 }

// The places in the row of two mounds, open ground and a friend's puzzle.
const seals = [1, 2, 9, 10]

fn expect_steps(tab: BrowserTab, steps: Steps) {
  walls = steps.counts[steps.now].with_noun("wall", "walls")
  expect tab.name_of(css("#plan")) == "Plan of the mound, with {walls}"
  expect tab.is_enabled("Undo") == (steps.now > 0)
  expect tab.is_enabled("Redo") == (steps.now < steps.counts.size - 1)
}

test "wherever two tabs go, each puzzle keeps a tab's steps until the other tab changes it" {
  set_time_limit(480s)
  tabs = List.filled_by(2, _ => open_still(:link("/?walls=300-440-1650-440")))
  var known = List.filled(2, List.filled(seals.size, Steps {})), dice = random.new(1)
  for _ in 0..40 {
    (who, where_to) = (if dice.chance(0.75) { 0 } else { 1 }, dice.below(seals.size))
    tab = tabs[who]
    var steps = copy known[who][where_to]
    tab.click(css("[role=tab]:nth-of-type({seals[where_to]})"))
    expect_steps(tab, steps)

    count = steps.counts[steps.now]
    if steps.now < steps.counts.size - 1 and dice.chance(0.6) {
      tab.click("Redo")
      steps.now += 1
    } else if steps.now > 0 and dice.chance(0.6) {
      tab.click("Undo")
      steps.now -= 1
    } else {
      tab.click(if count < 2 { "Add a wall" } else { "Clear all walls" })
      steps.now += 1
      steps.counts.truncate(steps.now)
      steps.counts.push((count + 1) % 3)
    }

    expect_steps(tab, steps)
    known[1 - who][where_to] = Steps { counts: [steps.counts[steps.now]] }
    known[who][where_to] = steps
    wait(50ms)
  }
}

test "a mound's steps are forgotten when another tab builds there, while it isn't showing" {
  set_time_limit(120s)
  (first, second) = (open_tab("/"), open_tab("/"))
  drag(first, 200, 600, 300, 600)
  open_mound(first, 2)
  wait(100ms)
  drag(second, 200, 900, 400, 900)
  wait(100ms)
  open_mound(first, 1)
  expect stone_left(first) == "2.4 m"
  expect_steps(first, Steps { counts: [2] })
}

test "Undo doesn't take a wall that another tab pulled down and built again" {
  set_time_limit(120s)
  (first, second) = (open_tab("/"), open_tab("/"))
  drag(first, 200, 600, 300, 600)
  open_mound(first, each(1, 2))
  first.hide()
  wait(100ms)
  second.click("Clear all walls")
  drag(second, 200, 600, 300, 600)
  wait(100ms)
  first.show()
  open_mound(first, 1)
  expect_steps(first, Steps { counts: [1] })
}

test "Undo and Redo spare another tab's walls, even if this tab wasn't told of them" {
  set_time_limit(120s)
  tab = open_tab("/")
  tab.click("Add a wall")
  tab.click("Add a wall")
  tab.click("Undo")
  theirs = `{"walls":[{"from":{"x":200,"y":900},"to":{"x":400,"y":900}}]}`
  tab.store(:unsent, "midwinter", `{"mounds":{"fallen-passage":` + theirs + "}}", is_heard: false)
  tab.click(each("Undo", "Redo"))
  expect stone_left(tab) == "3.7 m"
  expect_steps(tab, Steps { counts: [1] })
}

test "each mound keeps its steps when the browser's storage is full" {
  set_time_limit(120s)
  tab = open_tab("/")
  tab.click("Add a wall")
  tab.set_storage_full(true)
  tab.click("Add a wall")
  tab.click("Add a wall")
  open_mound(tab, 2)
  tab.click("Add a wall")
  open_mound(tab, 1)
  expect_steps(tab, Steps { counts: [0, 1, 2, 3], now: 3 })
  tab.click("Undo")
  expect_steps(tab, Steps { counts: [0, 1, 2, 3], now: 2 })
}

test "Clear can be undone after a look at another mound, which has steps of its own" {
  tab = open_still(:mound(1))
  drag(tab, 720, 1020, 840, 1055)
  tab.click("Clear all walls")
  open_mound(tab, 2)
  drag(tab, 200, 600, 300, 600)
  open_mound(tab, 1)
  expect tab.is_enabled("Undo")
  tab.click("Undo")
  expect stone_left(tab) == "4.4 m" and verdict(tab)[0] == "The passage is true."
  open_mound(tab, 2)
  tab.click("Undo")
  expect stone_left(tab) == "9.0 m"
  open_mound(tab, 1)
  open_mound(tab, 2)
  tab.click("Redo")
  expect stone_left(tab) == "7.7 m"

  tab.reload()
  expect stone_left(tab) == "7.7 m" and tab.is_disabled("Undo")
}

test "Undo keeps the last 200 steps, and no more" {
  set_time_limit(480s)
  tab = open_tab("/")
  for _ in 0..100 { press_all(tab, "w delete") }
  tab.press("w")
  for _ in 0..199 { tab.press("ctrl+z") }
  expect tab.is_enabled("Undo")
  tab.click("Undo")
  expect tab.is_disabled("Undo") and saved_walls(tab).size == 1 and stone_left(tab) == "5.0 m"
}
