import test_tabs { BrowserTab, css, open_tab }
import ../helpers {
  counts, drag, draw, draw_the_wall, flip_switch, open_still, ring_days, shape_lone_spiral, share,
  stone_left, tallies, title, verdict,
}
import ../puzzles/puzzle { wall }

with test_tabs

test "walls on open ground become a puzzle that a friend can solve" {
  set_time_limit(120s)
  maker = open_tab("/")
  maker.click("Open Ground")
  expect maker.is_disabled("Share")
  drag(maker, 700, 900, 870, 900)
  lit = ring_days(maker, "kept", glyph: "waves")
  expect tallies(maker)[1] == "Lit on {lit.size} mornings" and lit.has(12) and not lit.has(16)
  maker.click("Share")
  maker.click("Copy the link")
  expect maker.is_visible("Copied.") and maker.copied() == maker.value("Link")
  (_, query) = maker.value("Link").cut('?')
  expect query == "walls=a700-900-870-900z"

  friend = open_tab("/?{query else ""}", browser: "friend")
  expect title(friend) == "A Friend's Passage" and stone_left(friend) == "2.5 m"
  expect ring_days(friend, "kept", glyph: "waves") == lit
  expect ring_days(friend, "stray", glyph: "waves").has(16)
  drag(friend, 700, 900, 870, 900)
  expect verdict(friend) == ["The passage is true.", "You earned the star, with 2.0 m of stone."]
  friend.click("Make your own")
  expect title(friend) == "Open Ground" and stone_left(friend) == "24.0 m"
}

test "a carving that the maker left in the dark asks for no light" {
  tab = open_tab("/?walls=300-440-1650-440")
  expect tallies(tab)[1].starts_with("Asks for no light, ")
  drag(tab, 300, 445, 1650, 445)
  expect tallies(tab)[1] == "Asks for no light, and gets none"
}

test "each friend's puzzle keeps its own walls and its own star" {
  tab = open_tab("/?walls=700-900-870-900")
  drag(tab, 700, 900, 870, 900)
  tab.visit("/?walls=930-900-1150-900")
  expect stone_left(tab) == "3.2 m"
    and verdict(tab)[1] == "Use 2.5 m of stone or less to earn a star."
  tab.visit("/?walls=700-900-870-900")
  expect verdict(tab) == ["The passage is true.", "You earned the star, with 2.0 m of stone."]
}

fn link_to_two_walls() -> Text {
  maker = open_still(:open_ground, browser: "maker")
  draw(maker, [wall(600, 900, 800, 900), wall(1000, 800, 1200, 900)])
  share(maker)
}

test "a link that's cut just after a wall gives the warning, and not another puzzle" {
  set_time_limit(120s)
  tab = open_tab(link_to_two_walls().cut('_').0)
  expect title(tab) == "The Fallen Passage" and tab.count(css("[role=tab]")) == 9
  expect tab.has_text(css(".toast"), "It may have been cut short.")
}

test "an early link and a new one for the same walls are one puzzle, with one star" {
  set_time_limit(120s)
  link = link_to_two_walls()
  tab = open_still(:mound(1))
  for address in [link, "/?walls=600-900-800-900_1000-800-1200-900"] {
    tab.visit(address)
    expect stone_left(tab) == "6.2 m"
    expect verdict(tab)[1] == "Use 4.9 m of stone or less to earn a star."
    expect tallies(tab).map(tally => tally.cut(',').0)
      == ["8 of 8 mornings lit", "8 of 8 mornings lit", "10 of 10 mornings lit"]
  }

  drag(tab, 600, 900, 800, 900)
  drag(tab, 1000, 800, 1200, 900)
  tab.visit(link)
  expect stone_left(tab) == "1.3 m"
  expect verdict(tab) == ["The passage is true.", "You earned the star, with 4.9 m of stone."]
}

fn asked(tab: BrowserTab) -> List<Text> { tallies(tab).map(tally => tally.cut(',').0) }

test "a friend gets the maker's site, can't shape it, and keeps their own open ground" {
  set_time_limit(120s)
  maker = open_still(:open_ground)
  shape_lone_spiral(maker)
  draw_the_wall(maker)
  link = share(maker)
  expect link.ends_with("s900-1300wub128-310-1150_104-1500-1090_64-1420-1190_120-900-800mz")

  friend = open_still(:link(link), browser: "friend")
  expect asked(friend) == ["25 of 25 mornings lit"] and stone_left(friend) == "2.9 m"
  expect verdict(friend)[1] == "Use 2.3 m of stone or less to earn a star."
  expect not friend.is_visible("Shape the mound")
  draw_the_wall(friend)
  expect verdict(friend) == ["The passage is true.", "You earned the star, with 2.3 m of stone."]
  friend.click("Open Ground")
  expect counts(friend) == [33, 32, 31]

  // It stays in the row without its link.
  friend.visit("/")
  friend.click("A Friend's Passage, solved with a star")
  expect tallies(friend) == ["25 of 25 mornings lit, no others"]

  // gift.tests tries every cut.
  for cut in [link.first_bytes(link.size - 1), link.cut('h').0, link.cut('_').0] {
    friend.visit(cut)
    expect friend.has_text(css(".toast"), "It may have been cut short.")
  }
}

test "the same wall on two sites is two puzzles, and the first site gives the old link" {
  set_time_limit(120s)
  tab = open_still(:open_ground)
  draw_the_wall(tab)
  flip_switch(tab)
  expect counts(tab) == [25, 22, 16]
  drag(tab, 450, 255, 450, 120)
  expect counts(tab) == [25, 22, 20]
  tab.reload()
  expect counts(tab) == [25, 22, 20]
  tab.visit(share(tab))
  draw_the_wall(tab)
  expect verdict(tab)[1] == "You earned the star, with 2.3 m of stone."

  tab.visit("/?walls=a600-900-800-900z")
  expect asked(tab) == ["25 of 25 mornings lit", "22 of 22 mornings lit", "16 of 16 mornings lit"]
  expect stone_left(tab) == "2.9 m" and tab.count(css(".is-starred")) == 0
  tab.click("Open Ground")
  expect counts(tab) == [25, 22, 20]
  tab.click("Start again")
  draw_the_wall(tab)
  expect share(tab) == "/?walls=a600-900-800-900z"
}
