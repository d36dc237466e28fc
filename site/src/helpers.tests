// What the page's tests have in common. Places on the plan are in its own centimeters.
import json
import test_tabs { BrowserTab, TabStorageArea, TestColor, css, open_blank_tab, open_tab }
import ./puzzles/scores { Saved }
import ./rules/geometry { Segment }

// Opening the page.

pub type Start = mound(Int) | open_ground | shaping | link(Text)

// The page is asked for reduced motion, so the sun doesn't glide and a win doesn't play the year.
pub fn open_still(start: Start, browser: Str = "tab") -> BrowserTab {
  tab = open_tab(if start is :link(address) { address } else { "/" }, browser: browser)
  tab.set_reduced_motion(true)
  if start is :mound(number) { open_mound(tab, number) }
  if start is :open_ground | :shaping { tab.click("Open Ground") }
  if start is :shaping { flip_switch(tab) }
  tab
}

pub fn open_touch_screen(width: Int, height: Int) -> BrowserTab {
  tab = open_blank_tab()
  tab.add_touch_screen()
  tab.visit("/")
  tab.resize(width, height)
  tab.set_reduced_motion(true)
  tab
}

pub fn open_with_saved(progress: Str, area: TabStorageArea = :unsent) -> BrowserTab {
  tab = open_tab("/")
  tab.store(area, "midwinter", progress)
  tab.reload()
  tab
}

// Reading it back.

pub fn title(tab: BrowserTab) -> Text { tab.texts(css(".story h2"))[0] }
pub fn today(tab: BrowserTab) -> Text { tab.texts(css("#day"))[0] }
pub fn caption(tab: BrowserTab) -> Text { tab.texts(css(".caption p")).join("") }
pub fn refusals(tab: BrowserTab) -> List<Text> { tab.texts(css(".refusal")) }
pub fn selection(tab: BrowserTab) -> Text { tab.texts(css("#grip"))[0] }
pub fn stone_left(tab: BrowserTab) -> Text { tab.texts(css("#stone strong"))[0] }
pub fn verdict(tab: BrowserTab) -> List<Text> { tab.texts(css(".verdict p > *")) }
pub fn friends_in_row(tab: BrowserTab) -> Int { tab.count(css("[role=tab]")) - 9 }
pub fn tallies(tab: BrowserTab) -> List<Text> { tab.texts(css(".tally")) }

// On open ground, the mornings on which each carving is lit.
pub fn counts(tab: BrowserTab) -> List<Int> {
  tallies(tab).map(tally => tally.words().list()[2].to_int() else panic("it isn't a count"))
}

// The days whose cells in the ring are of this kind.
pub fn ring_days(tab: BrowserTab, kind: Str, glyph: Str = "spiral") -> List<Int> {
  var days = List<Int>()
  for day in 0..48 {
    if tab.count(css(".track-{glyph} .is-{kind}[data-day='{day}']")) == 1 { days.push(day) }
  }

  days
}

pub fn color_at(tab: BrowserTab, x: Int, y: Int) -> TestColor {
  tab.color_at(css("#plan"), F64(x) * scale(tab), F64(y) * scale(tab))
}

// On the first mound, day 12's sunrise is at about (925, 211), so its line passes (781, 768).
pub fn shows_stray_sightline(tab: BrowserTab) -> Bool {
  [-6, -4, -2, 0, 2, 4, 6].map(dx => color_at(tab, 781 + dx, 768)).any(it => it.r > it.g + 30)
}

// A mound's walls, as they're saved.
pub fn saved_walls(tab: BrowserTab, id: Str = "fallen-passage") -> List<Segment> {
  text = tab.stored(:unsent, "midwinter") else panic("nothing has been saved")
  json.decode<Saved>(text).work_on(id).walls
}

fn scale(tab: BrowserTab) -> F64 { tab.bounding_box(css("#plan")).width / 1800.0 }

// A mouse on the plan.

pub fn point_at(tab: BrowserTab, x: Int, y: Int) {
  tab.point_at(css("#plan"), F64(x) * scale(tab), F64(y) * scale(tab))
}

// Presses at one place and moves to another, without letting go.
pub fn begin_drag(tab: BrowserTab, x1: Int, y1: Int, x2: Int, y2: Int) {
  point_at(tab, x1, y1)
  tab.pointer_down()
  point_at(tab, x2, y2)
}

pub fn drag(tab: BrowserTab, x1: Int, y1: Int, x2: Int, y2: Int) {
  begin_drag(tab, x1, y1, x2, y2)
  tab.pointer_up()
}

pub fn click_at(tab: BrowserTab, x: Int, y: Int) { drag(tab, x, y, x, y) }

pub fn draw(tab: BrowserTab, walls: [Segment]) {
  for it in walls { drag(tab, it.from.x, it.from.y, it.to.x, it.to.y) }
}

// A finger on the plan.

pub fn touch(tab: BrowserTab, x: Int, y: Int, finger: Int = 1) {
  tab.finger_down(css("#plan"), F64(x) * scale(tab), F64(y) * scale(tab), finger: finger)
}

pub fn slide(tab: BrowserTab, x: Int, y: Int, finger: Int = 1) {
  tab.finger_move(css("#plan"), F64(x) * scale(tab), F64(y) * scale(tab), finger: finger)
}

pub fn finger_drag(tab: BrowserTab, x1: Int, y1: Int, x2: Int, y2: Int) {
  touch(tab, x1, y1)
  slide(tab, x2, y2)
  tab.finger_up()
}

pub fn tap_at(tab: BrowserTab, x: Int, y: Int) {
  touch(tab, x, y)
  tab.finger_up()
}

// Keys and buttons.

pub fn press_all(tab: BrowserTab, keys: Str) {
  for key in keys.words() { tab.press(key) }
}

pub fn open_mound(tab: BrowserTab, number: Int) { tab.click(css("[role=tab]", text: "{number}")) }
pub fn flip_switch(tab: BrowserTab) { tab.click("Shape the mound") }

pub fn ask_for_hints(tab: BrowserTab, count: Int) {
  for _ in 0..count { tab.click("Hint") }
}

// The address that Share gives, without its site.
pub fn share(tab: BrowserTab) -> Text {
  tab.click("Share")
  link = tab.value("Link")
  tab.click("Close")
  "/?{link.cut('?').1 else ""}"
}

// Work on open ground.

// Adds a boulder or a marsh, resizes it by the keys, and drags it to its place.
pub fn put(tab: BrowserTab, kind: Str, width: Int, x: Int, y: Int) {
  tab.click("Add a {kind}")
  [_, first_width, from_x, from_y] = numbers_in(caption(tab)) else panic("nothing was added")
  for _ in 0..(width - first_width).abs() / 10 {
    tab.press(if width > first_width { "=" } else { "-" })
  }

  drag(tab, from_x, from_y, x, y)
}

fn numbers_in(text: Str) -> List<Int> {
  text.words().list().filter_map(word => word.bytes.filter(it => it.is_digit()).utf8()?.to_int())
}

pub fn draw_the_wall(tab: BrowserTab) { drag(tab, 600, 900, 800, 900) }

// A lone spiral behind a new boulder. It ends with the switch off.
pub fn shape_lone_spiral(tab: BrowserTab) {
  flip_switch(tab)
  for (x, y) in [(900, 1360), (1020, 1310)] {
    click_at(tab, x, y)
    tab.click("Remove it")
  }

  drag(tab, 780, 1310, 900, 1300)
  expect counts(tab) == [48] and tab.count(css("#ring .track")) == 1
  tab.click("Remove it")
  expect refusals(tab) == ["The chamber needs at least one carving."] and counts(tab) == [48]
  put(tab, "boulder", 120, 900, 800)
  flip_switch(tab)
}
