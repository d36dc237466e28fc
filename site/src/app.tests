import test_tabs { css, open_tab }
import ./helpers { tallies, title, verdict }

with test_tabs

test "the first mound is solved just as README.md shows" {
  tab = open_tab("/")
  tab.set_frame_rate(2)
  expect title(tab) == "The Fallen Passage" and tab.texts(css(".name")) == ["Spiral"]
  expect tallies(tab) == ["9 of 9 mornings lit, 16 stray"]
  expect verdict(tab)
    == ["16 mornings are still wrong.", "Use 1.6 m of stone or less to earn a star."]
  tab.click("Hint")
  tab.click("Build the chalk")
  expect tallies(tab) == ["9 of 9 mornings lit, no others"] and tab.is_visible("Pause")
  expect verdict(tab) == ["The passage is true.", "Your best is 3.6 m. A star takes 1.6 m or less."]
}

test "no run of clicks and keys makes the page panic" {
  set_time_limit(120s)
  tab = open_tab("/")
  tab.set_frame_rate(2)
  tab.run_random_steps(60)
}
