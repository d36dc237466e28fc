// Hints, and building their chalk, on the page. rules/chalk.tests has the rule itself.
import test_tabs { open_tab }
import ./helpers {
  ask_for_hints, begin_drag, color_at, drag, draw, open_mound, open_still, press_all, refusals,
  ring_days, saved_walls, stone_left, verdict,
}
import ./puzzles/catalog { puzzles }
import ./puzzles/gift { code_of }
import ./puzzles/puzzle { wall }
import ./rules/geometry { Segment }
import ./rules/site { first_site }

with test_tabs

const build = "Build the chalk"
const solved = "The passage is true."

test "hints are chalked one at a time, and following them solves the mound" {
  tab = open_tab("/")
  open_mound(tab, 2)
  (left, right) = (color_at(tab, 745, 1015).b, color_at(tab, 1060, 1015).b)
  tab.click("Hint")
  expect color_at(tab, 745, 1015).b > left + 15 and color_at(tab, 1060, 1015).b < right + 15
  tab.click("Hint")
  expect color_at(tab, 1060, 1015).b > right + 15 and tab.is_disabled("Hint")
  drag(tab, 725, 1085, 820, 750)
  drag(tab, 1075, 1085, 1000, 750)
  expect ring_days(tab, "kept", glyph: "sun") == [11, 12, 13, 35, 36, 37]
  expect verdict(tab)[0] == "The passage is true."
  tab.click("Next mound")
  expect tab.is_enabled("Hint")
}

test "a hint is built with one press, which is scored, undone, redone and saved" {
  tab = open_still(:mound(1))
  bare = color_at(tab, 760, 986).b
  tab.press("c")
  expect not tab.is_visible(build) and stone_left(tab) == "6.0 m" and tab.is_disabled("Undo")

  tab.click("Hint")
  tab.click(build)
  expect saved_walls(tab) == [wall(690, 1020, 980, 880)] and stone_left(tab) == "2.4 m"
  expect verdict(tab) == [solved, "Your best is 3.6 m. A star takes 1.6 m or less."]
  expect not tab.is_visible(build)

  tab.press("ctrl+z")
  expect stone_left(tab) == "6.0 m" and tab.is_enabled(build)
  expect color_at(tab, 760, 986).b > bare + 15
  tab.click("Redo")
  expect stone_left(tab) == "2.4 m"
  tab.reload()
  expect stone_left(tab) == "2.4 m" and verdict(tab)[0] == solved
}

test "a press builds only the hints that have been asked for, and is one step" {
  tab = open_still(:mound(8))
  first_two = [wall(645, 1010, 710, 955), wall(1185, 950, 1090, 915)]
  ask_for_hints(tab, 2)
  tab.click(build)
  expect saved_walls(tab, id: "three-sisters") == first_two and stone_left(tab) == "6.9 m"
  expect verdict(tab)[0] == "26 mornings are still wrong." and tab.is_disabled(build)

  ask_for_hints(tab, 3)
  tab.click(build)
  expect saved_walls(tab, id: "three-sisters").size == 5 and stone_left(tab) == "1.5 m"
  expect verdict(tab)[0] == solved
  tab.click("Undo")
  expect saved_walls(tab, id: "three-sisters") == first_two
}

test "tracings are moved onto their marks, and one Undo puts them back" {
  tab = open_still(:mound(6))
  traced = [wall(765, 1055, 850, 1020), wall(950, 945, 1050, 1010)]
  draw(tab, traced)
  expect verdict(tab)[0] == "2 mornings are still wrong."
  ask_for_hints(tab, 2)
  tab.click(build)
  expect saved_walls(tab, id: "needles-eye")
    == [wall(775, 1070, 865, 1030), wall(1040, 1025, 945, 960)]
  expect stone_left(tab) == "0.6 m" and verdict(tab)[0] == solved
  tab.click("Undo")
  expect saved_walls(tab, id: "needles-eye") == traced
}

test "a wall that's 30 cm out is a tracing, and one that's 35 cm out stays" {
  tab = open_still(:mound(8))
  (y, stays, left) = each((925, false, "8.3 m"), (920, true, "6.8 m"))
  (drawn, mark) = (wall(710, y, 645, 1010), wall(645, 1010, 710, 955))
  draw(tab, [drawn])
  tab.click("Hint")
  tab.click(build)
  expected: List<Segment> = if stays { [drawn, mark] } else { [mark] }
  expect saved_walls(tab, id: "three-sisters") == expected and stone_left(tab) == left
}

test "of two tracings, only the first moves" {
  tab = open_still(:mound(7))

  // A drag that began so near to the first wall would take hold of it.
  draw(tab, [wall(850, 615, 615, 650), wall(850, 740, 615, 775)])
  drag(tab, 730, 760, 730, 660)
  later = wall(850, 640, 615, 675)
  expect saved_walls(tab, id: "two-solstices") == [wall(850, 615, 615, 650), later]
  tab.click("Hint")
  tab.click(build)
  expect saved_walls(tab, id: "two-solstices") == [wall(850, 635, 615, 670), later]
  expect tab.is_disabled(build)
}

test "a wall that isn't a tracing stays, even if it spoils the answer" {
  tab = open_still(:mound(1))
  drag(tab, 1200, 600, 1260, 600)
  tab.click("Hint")
  tab.click(build)
  expect saved_walls(tab) == [wall(1200, 600, 1260, 600), wall(690, 1020, 980, 880)]
  expect stone_left(tab) == "1.4 m" and verdict(tab)[0] == "4 mornings are still wrong."
  press_all(tab, "n delete")
  expect verdict(tab)[0] == solved
}

test "C builds a friend's wall exactly, though it's off the steps, and does nothing on open ground" {
  tab = open_still(:link("/?walls=a602-901-799-903z"))
  tab.click("Hint")
  tab.press("c")
  expect saved_walls(tab, id: "gift-602-901-799-903") == [wall(602, 901, 799, 903)]
  expect verdict(tab) == [solved, "You earned the star, with 2.3 m of stone."]

  tab.click("Undo")
  expect tab.is_visible(build)
  tab.click("Open Ground")
  tab.press("c")
  expect not tab.is_visible(build) and stone_left(tab) == "24.0 m" and tab.is_disabled("Undo")
}

test "every mound is solved by asking for all its hints and pressing C" {
  set_time_limit(120s)
  tab = open_still(:mound(1))
  for i, puzzle in puzzles {
    open_mound(tab, i + 1)
    ask_for_hints(tab, puzzle.solution.size)
    tab.press("c")
    expect verdict(tab)[0] == solved
  }
}

test "a press that there isn't stone for builds nothing, not even the mark that would fit" {
  tab = open_still(:mound(6))
  drag(tab, 200, 1300, 300, 1300)
  ask_for_hints(tab, 2)
  tab.click(build)
  expect refusals(tab) == ["There isn't enough stone for that."]
  expect saved_walls(tab, id: "needles-eye") == [wall(200, 1300, 300, 1300)]
  tab.click("Undo")
  expect tab.is_disabled("Undo")
  tab.click(build)
  expect refusals(tab) == [] and verdict(tab)[0] == solved
}

test "a press that would close the way in is refused" {
  tab = open_still(:mound(1))
  drag(tab, 1000, 880, 1100, 930)
  tab.click("Hint")
  tab.click(build)
  expect refusals(tab) == ["The way in would be too tight. A gap of 75 cm is always enough."]
  expect saved_walls(tab) == [wall(1000, 880, 1100, 930)]
}

test "C does nothing while a true passage hides the chalk" {
  tab = open_still(:mound(1))
  tab.click("Hint")
  drag(tab, 720, 1020, 840, 1055)
  tab.press("c")
  expect saved_walls(tab) == [wall(720, 1020, 840, 1055)] and not tab.is_visible(build)
}

test "a press drops the wall that's in hand, and isn't joined to the nudges on either side of it" {
  tab = open_still(:mound(8))
  tab.click("Hint")
  begin_drag(tab, 200, 600, 400, 600)
  tab.press("c")
  tab.pointer_up()
  expect saved_walls(tab, id: "three-sisters") == [wall(645, 1010, 710, 955)]

  press_all(tab, "n up c n left ctrl+z")
  expect saved_walls(tab, id: "three-sisters") == [wall(645, 1010, 710, 955)]
  tab.press("ctrl+z")
  expect saved_walls(tab, id: "three-sisters") == [wall(645, 1005, 710, 950)]
}

test "the keys still work when a press has disabled the button that has the focus" {
  tab = open_still(:mound(8))
  drag(tab, 200, 600, 300, 600)
  tab.click("Hint")
  tab.press_in(build, "enter")
  expect tab.is_disabled(build) and stone_left(tab) == "7.0 m"
  press_all(tab, "c ctrl+z")
  expect tab.is_enabled(build) and stone_left(tab) == "8.2 m"
}

test "a friend's puzzle with as many walls as there can be is built in one press" {
  set_time_limit(120s)
  starts = List.filled_by(24, i => (301 + i % 8 * 160, 500 + i / 8 * 150))
  walls = starts.map(((x, y)) => wall(x, y, x + 70, y))

  tab = open_still(:link("/?walls={code_of(first_site, walls)}"))
  ask_for_hints(tab, 24)
  tab.click(build)
  expect verdict(tab) == [solved, "You earned the star, with 24.0 m of stone."]
}
