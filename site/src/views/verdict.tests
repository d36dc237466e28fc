import test_tabs { css, open_tab, wait }
import ../helpers {
  begin_drag, drag, open_mound, ring_days, stone_left, tallies, title, today, verdict,
}

with test_tabs

test "a mound is solved when the wall is let go, and then leads to the next" {
  tab = open_tab("/")
  expect verdict(tab)
    == ["16 mornings are still wrong.", "Use 1.6 m of stone or less to earn a star."]
  begin_drag(tab, 690, 1020, 980, 880)
  expect verdict(tab)[0] == "Every morning is right." and not tab.is_visible("Next mound")
  tab.pointer_up()
  expect verdict(tab) == ["The passage is true.", "Your best is 3.6 m. A star takes 1.6 m or less."]
  tab.click("Next mound")
  expect title(tab) == "Equal Night" and today(tab) == "Spring Equinox"
  expect stone_left(tab) == "9.0 m" and tab.is_disabled("Undo")
  expect tab.name_of(css(".is-solved")) == "The Fallen Passage, solved"
}

test "a star is earned at the mark exactly, and a worse answer doesn't lose it" {
  tab = open_tab("/")
  drag(tab, 720, 1020, 840, 1055)
  expect verdict(tab)[1] == "You earned the star, with 1.6 m of stone."
  drag(tab, 200, 1000, 300, 1000)
  expect verdict(tab)[1] == "You earned the star, with 1.6 m of stone."
  expect tab.name_of(css(".is-starred")) == "The Fallen Passage, solved with a star"
}

test "a best outlasts a worse answer, even from another tab, after a reload or with storage full" {
  set_time_limit(120s)
  first = open_tab("/")
  second = open_tab("/")
  is_full = each(false, true)
  first.set_storage_full(is_full)
  drag(first, 720, 1020, 840, 1055)
  wait(100ms)
  tab = if is_full { first } else { second }
  if not is_full { tab.reload() }
  tab.click("Clear all walls")
  drag(tab, 690, 1020, 980, 880)
  expect stone_left(tab) == "2.4 m"
  expect verdict(tab) == ["The passage is true.", "You earned the star, with 1.6 m of stone."]
}

test "no best is kept for walls that are only in hand, for another mound or for open ground" {
  tab = open_tab("/")
  begin_drag(tab, 720, 1020, 840, 1055)
  expect verdict(tab)[0] == "Every morning is right."
  tab.press("escape")
  tab.pointer_up()
  expect tab.count(css(".is-unsolved")) == 9
  drag(tab, 720, 1020, 840, 1055)
  expect tab.count(css(".triumph")) == 1
  open_mound(tab, 2)
  drag(tab, 200, 600, 300, 600)
  expect verdict(tab)[1] == "Use 3.4 m of stone or less to earn a star."

  // This wall leaves all three carvings in the dark, which is what they ask for in the mound
  // itself.
  tab.click("Open Ground")
  drag(tab, 250, 700, 1550, 700)
  expect tallies(tab).all(tally => tally == "Lit on 0 mornings")
  expect tab.count(css(".triumph")) == 0
  expect tab.count(css(".is-unsolved")) == 8 and tab.count(css(".is-starred")) == 1
}

test "the first win plays the year once round, and the next doesn't" {
  tab = open_tab("/")
  tab.set_frame_rate(1)
  drag(tab, 690, 1020, 980, 880)
  wait(5s)
  expect tab.is_visible("Pause")
  wait(7s)
  expect today(tab) == "Midwinter" and tab.is_visible("Play the year")
  drag(tab, 200, 1000, 300, 1000)
  expect verdict(tab)[0] == "The passage is true." and tab.is_visible("Play the year")
}

test "with two carvings, each has its own track, and a morning is only counted once" {
  tab = open_tab("/")
  open_mound(tab, 7)

  // The spiral's strays are days 6 to 10 and 13 to 17, the wheel's are 7 to 12 and 14 to 18, and
  // each has a twin.
  expect tallies(tab) == ["11 of 11 mornings lit, 20 stray", "11 of 11 mornings lit, 22 stray"]
  expect verdict(tab)[0] == "26 mornings are still wrong."
  expect ring_days(tab, "kept", glyph: "sun") == [19, 20, 21, 22, 23, 24, 25, 26, 27, 28, 29]
}
