// The claims say what each Change does. These check that a press, a drag or a nudge asks for the
// right one. shaper.tests does the same for the site.
import test_tabs { BrowserTab, css, open_tab }
import ../helpers {
  ask_for_hints, begin_drag, caption, click_at, color_at, drag, draw, finger_drag, open_mound,
  open_still, open_touch_screen, point_at, press_all, refusals, ring_days, saved_walls, selection,
  stone_left, tallies, tap_at, title, today, verdict,
}
import ../puzzles/puzzle { wall }
import ../rules/geometry { Segment }

with test_tabs

const first = wall(200, 600, 300, 600)
const middle = wall(200, 900, 300, 900)
const last = wall(200, 1200, 300, 1200)

fn with_three_walls() -> BrowserTab {
  tab = open_tab("/")
  draw(tab, [first, middle, last])
  tab
}

test "a click builds nothing" {
  tab = open_tab("/")
  drag(tab, 300, 1000, 303, 1002)
  expect stone_left(tab) == "6.0 m" and tab.is_disabled("Undo")
}

test "the ring answers while the wall is still in hand" {
  tab = open_tab("/")
  begin_drag(tab, 1070, 800, 1220, 800)
  expect ring_days(tab, "missed") == [0, 1, 2, 3, 4, 44, 45, 46, 47]
  expect stone_left(tab) == "4.2 m" and tab.is_disabled("Undo")
}

test "an end can be moved, and so can a whole wall" {
  tab = open_tab("/")
  drag(tab, 200, 800, 300, 800)
  drag(tab, 300, 800, 350, 800)
  expect stone_left(tab) == "4.2 m"
  drag(tab, 275, 800, 1145, 800)
  expect stone_left(tab) == "4.2 m" and ring_days(tab, "kept") == []
}

test "a drag moves the part that's held, and nothing else" {
  tab = with_three_walls()
  expect saved_walls(tab) == [first, middle, last]
  drag(tab, 250, 900, 290, 930)
  expect saved_walls(tab) == [first, wall(240, 930, 340, 930), last]
  drag(tab, 240, 930, 220, 990)
  expect saved_walls(tab) == [first, wall(220, 990, 340, 930), last]
  drag(tab, 340, 930, 350, 880)
  expect saved_walls(tab) == [first, wall(220, 990, 350, 880), last]
}

test "a wall that's begun on the path round the field ends where it's let go" {
  tab = open_tab("/")
  drag(tab, 300, 1490, 300, 1200)
  drag(tab, 20, 900, 200, 900)
  expect saved_walls(tab) == [wall(300, 1400, 300, 1200), wall(100, 900, 200, 900)]
}

test "a wall stops where the stone runs out, and the next is refused" {
  tab = open_tab("/")
  drag(tab, 200, 500, 1500, 500)
  expect stone_left(tab) == "0.0 m" and refusals(tab) == []
  drag(tab, 200, 900, 300, 900)
  expect refusals(tab) == ["There isn't enough stone for that."]
}

test "a wall that seals the chamber is refused, in the hand and when it's let go" {
  tab = open_tab("/")
  begin_drag(tab, 690, 1020, 1060, 1020)
  expect refusals(tab) == ["The way in would be too tight. A gap of 75 cm is always enough."]
  tab.pointer_up()
  expect refusals(tab).size == 1 and stone_left(tab) == "6.0 m"
  expect tallies(tab) == ["9 of 9 mornings lit, 16 stray"]
  drag(tab, 200, 1000, 300, 1000)
  expect refusals(tab) == []
}

test "a wall that's dropped on the floor goes back to where it was" {
  tab = open_tab("/")
  drag(tab, 1070, 800, 1220, 800)
  drag(tab, 1145, 800, 720, 1220)
  expect refusals(tab) == ["The chamber's floor has to be left clear."]
  expect ring_days(tab, "kept") == []
}

test "each key moves the selected wall its own way, and Delete removes only that one" {
  tab = with_three_walls()
  click_at(tab, 250, 900)
  moves = [
    ("left", 195, 900), ("up", 195, 895), ("shift+right", 245, 895), ("shift+down", 245, 945),
    ("right", 250, 945), ("down", 250, 950), ("shift+left", 200, 950), ("shift+up", 200, 900),
  ]
  for (key, x, y) in moves {
    tab.press(key)
    expect saved_walls(tab) == [first, wall(x, y, x + 100, y), last]
  }

  tab.press("delete")
  expect saved_walls(tab) == [first, last]
}

test "after a wall is drawn with a finger, an arrow moves it and doesn't open another mound" {
  tab = open_tab("/")
  open_mound(tab, 1)
  finger_drag(tab, 200, 600, 300, 600)
  tab.press("right")
  expect title(tab) == "The Fallen Passage" and saved_walls(tab) == [wall(200, 600, 305, 600)]
}

type Way = add_key | add_button | select_key | mouse_draw | finger_draw | finger_move

fn take_wall(tab: BrowserTab, way: Way) {
  match way {
    :add_key => tab.press("w")
    :add_button => tab.tap("Add a wall")
    :select_key => tab.press("n")
    :mouse_draw => drag(tab, 200, 600, 270, 600)
    :finger_draw => finger_drag(tab, 200, 900, 270, 900)
    :finger_move => finger_drag(tab, 235, 900, 235, 1000)
  }
}

test "after a wall is added by key, the arrows move it and not the row of mounds" {
  tab = open_tab("/")
  open_mound(tab, 2)
  tab.press("w")
  tab.press("right")
  expect title(tab) == "Equal Night" and stone_left(tab) == "8.0 m"
}

test "however a wall is taken in hand, the arrows are its own, whatever had them before" {
  set_time_limit(120s)
  tab = open_tab("/")
  rival = each("#ring", "[role=tab][aria-selected=true]")
  for way in Way.all {
    tab.focus(css(rival))
    take_wall(tab, way)
    before = saved_walls(tab)
    tab.press("left")
    expect title(tab) == "The Fallen Passage" and today(tab) == "Midwinter"
    expect saved_walls(tab) != before
  }
}

test "a key doesn't nudge a wall that's being dragged" {
  tab = with_three_walls()
  begin_drag(tab, 250, 900, 250, 950)
  tab.press("shift+right")
  tab.pointer_up()
  expect saved_walls(tab) == [first, wall(200, 950, 300, 950), last]
}

test "a key in the middle of a drag drops the wall that's in hand" {
  tab = open_tab("/")
  (key, left) = each(("escape", "4.7 m"), ("ctrl+z", "6.0 m"), ("delete", "6.0 m"))
  drag(tab, 200, 900, 300, 900)
  begin_drag(tab, 300, 900, 500, 900)
  tab.press(key)
  tab.pointer_up()
  expect stone_left(tab) == left
}

test "a nudge can't close the way in" {
  tab = open_tab("/")
  drag(tab, 690, 1020, 910, 1020)
  tab.press("shift+right")
  tab.press("shift+right")
  expect refusals(tab) == ["The way in would be too tight. A gap of 75 cm is always enough."]
}

test "a run of nudges is undone at once, and the wall stays" {
  tab = open_tab("/")
  drag(tab, 200, 900, 300, 900)
  for _ in 0..4 { tab.press("right") }
  expect stone_left(tab) == "4.5 m"
  tab.press("ctrl+z")
  expect stone_left(tab) == "4.7 m"
  tab.press("ctrl+shift+z")
  expect stone_left(tab) == "4.5 m"
}

test "nudges to two walls are undone one wall at a time, and a redo is saved" {
  tab = with_three_walls()
  for y in [900, 1200] {
    click_at(tab, 250, y)
    tab.press("right")
    tab.press("right")
  }

  tab.click("Undo")
  expect saved_walls(tab) == [first, wall(210, 900, 310, 900), last]
  tab.click("Redo")
  expect saved_walls(tab) == [first, wall(210, 900, 310, 900), wall(210, 1200, 310, 1200)]
}

test "a wall that's refused turns red in the hand, and the others don't" {
  tab = with_three_walls()
  begin_drag(tab, 250, 900, 720, 1180)
  (held, other) = (color_at(tab, 720, 1180), color_at(tab, 250, 600))
  expect held.r > held.g + 40 and other.r < other.g + 40
}

test "a finger on the middle of a wall takes that wall, and not the end of its neighbor" {
  set_time_limit(120s)
  tab = open_touch_screen(390, 844)
  open_mound(tab, 8)
  ask_for_hints(tab, 5)
  tab.click("Build the chalk")
  others: List<Segment> = saved_walls(tab, id: "three-sisters")[..4]

  tap_at(tab, 917, 705)
  expect selection(tab) == "Wall 5"
  tab.click("Remove the wall")
  expect saved_walls(tab, id: "three-sisters") == others and stone_left(tab) == "3.4 m"
  expect verdict(tab)[0] == "8 mornings are still wrong."

  tab.click("Undo")
  finger_drag(tab, 917, 705, 917, 805)
  expect saved_walls(tab, id: "three-sisters") == others + [wall(920, 880, 915, 730)]
  expect verdict(tab)[0] == "2 mornings are still wrong."
}

test "between two walls, a finger takes the nearer" {
  set_time_limit(120s)
  tab = open_touch_screen(390, 844)
  open_mound(tab, 2)
  finger_drag(tab, 700, 600, 700, 900)
  finger_drag(tab, 900, 600, 900, 900)
  finger_drag(tab, 900, 750, 780, 750)
  expect saved_walls(tab, id: "equal-night") == [wall(700, 600, 700, 900), wall(780, 600, 780, 900)]

  taps = [
    (640, 750, "Wall 1"), (700, 750, "Wall 1"), (725, 750, "Wall 1"), (755, 750, "Wall 2"),
    (850, 750, "Wall 2"), (700, 600, "Wall 1, end A"), (900, 750, "Select a wall"),
  ]
  for (x, y, name) in taps {
    tap_at(tab, x, y)
    expect selection(tab) == name
  }
}

test "between two walls that touch, a mouse takes the nearer" {
  tab = open_tab("/")
  open_mound(tab, 2)
  drag(tab, 300, 900, 500, 900)
  drag(tab, 300, 1000, 500, 1000)
  drag(tab, 400, 1000, 400, 930)
  expect saved_walls(tab, id: "equal-night") == [wall(300, 900, 500, 900), wall(300, 930, 500, 930)]
  click_at(tab, 400, 905)
  expect selection(tab) == "Wall 1"
  click_at(tab, 400, 925)
  expect selection(tab) == "Wall 2"
}

// Drags a meter to the right, and then lets go `offset` from where it began.
fn drag_out_and_back(tab: BrowserTab, x: Int, y: Int, offset: Int) {
  begin_drag(tab, x, y, x + 100, y)
  point_at(tab, x + offset, y)
  tab.pointer_up()
}

test "a slip only selects a boulder, but a drag that comes back as near moves it" {
  tab = open_still(:shaping)
  unmoved = "Boulder 1: 128 cm across, at (310, 1150)"
  drag(tab, 310, 1150, 315, 1150)
  expect caption(tab) == unmoved and tab.is_disabled("Undo")
  drag_out_and_back(tab, 310, 1150, 0)
  expect caption(tab) == unmoved and tab.is_disabled("Undo")
  drag_out_and_back(tab, 310, 1150, 5)
  expect caption(tab) == "Boulder 1: 128 cm across, at (315, 1150)"
}

test "a slip only selects a wall, but a drag that comes back as near moves it" {
  tab = open_tab("/")
  drag(tab, 200, 900, 500, 900)
  drag(tab, 350, 900, 355, 900)
  expect selection(tab) == "Wall 1" and saved_walls(tab) == [wall(200, 900, 500, 900)]
  drag_out_and_back(tab, 350, 900, 5)
  expect saved_walls(tab) == [wall(205, 900, 505, 900)]
}

test "a refusal doesn't end a run of nudges to a wall, but a click does" {
  tab = open_still(:open_ground)
  drag(tab, 800, 950, 1000, 950)
  click_at(tab, 900, 950)
  press_all(tab, "down down")
  expect refusals(tab) == ["The chamber's floor has to be left clear."]
  tab.press("left")
  click_at(tab, 895, 955)
  tab.press("left")
  for before in [wall(795, 955, 995, 955), wall(800, 950, 1000, 950)] {
    tab.click("Undo")
    expect saved_walls(tab, id: "open-ground") == [before]
  }
}

test "a refusal doesn't end a run of nudges to a carving" {
  tab = open_still(:shaping)
  click_at(tab, 900, 1360)
  press_all(tab, "down down down down")
  expect refusals(tab) == ["The Waves can't be over 185 cm from the chamber's middle."]
  tab.press("up")
  expect caption(tab) == "Waves: at (900, 1370)"
  tab.click("Undo")
  click_at(tab, 900, 1360)
  expect caption(tab) == "Waves: at (900, 1360)" and tab.is_disabled("Undo")
}
