import test_tabs { css, open_tab }
import ../helpers { drag, ring_days, stone_left, tallies, title, verdict }

with test_tabs

test "walls on open ground become a puzzle that a friend can solve" {
  set_time_limit(120s)
  maker = open_tab("/")
  maker.click("Open Ground")
  expect maker.is_disabled("Share")
  drag(maker, 700, 900, 870, 900)
  lit = ring_days(maker, "kept", glyph: "waves")
  expect tallies(maker)[1] == "Lit on {lit.size} mornings" and lit.has(12) and not lit.has(16)
  maker.click("Share")
  maker.click("Copy the link")
  expect maker.is_visible("Copied.") and maker.copied() == maker.value("Link")
  (_, query) = maker.value("Link").cut('?')
  expect query == "walls=a700-900-870-900z"

  friend = open_tab("/?{query else ""}", browser: "friend")
  expect title(friend) == "A Friend's Passage" and stone_left(friend) == "2.5 m"
  expect ring_days(friend, "kept", glyph: "waves") == lit
  expect ring_days(friend, "stray", glyph: "waves").has(16)
  drag(friend, 700, 900, 870, 900)
  expect verdict(friend) == ["The passage is true.", "You earned the star, with 2.0 m of stone."]
  friend.click("Make your own")
  expect title(friend) == "Open Ground" and stone_left(friend) == "24.0 m"
}

test "a damaged link says so, and opens the first mound" {
  tab = open_tab("/?walls=700-900-8")
  expect tab.has_text(css(".toast"), "That link doesn't hold a puzzle.")
  expect title(tab) == "The Fallen Passage"
}

test "a carving that the maker left in the dark asks for no light" {
  tab = open_tab("/?walls=300-440-1650-440")
  expect tallies(tab)[1].starts_with("Asks for no light, ")
  drag(tab, 300, 445, 1650, 445)
  expect tallies(tab)[1] == "Asks for no light, and gets none"
}

test "each friend's puzzle keeps its own walls and its own star" {
  tab = open_tab("/?walls=700-900-870-900")
  drag(tab, 700, 900, 870, 900)
  tab.visit("/?walls=930-900-1150-900")
  expect stone_left(tab) == "3.2 m"
    and verdict(tab)[1] == "Use 2.5 m of stone or less to earn a star."
  tab.visit("/?walls=700-900-870-900")
  expect verdict(tab) == ["The passage is true.", "You earned the star, with 2.0 m of stone."]
}

// The address that Share gives for two walls, in a browser of its own.
fn shared_link() -> Text {
  maker = open_tab("/", browser: "maker")
  maker.click("Open Ground")
  drag(maker, 600, 900, 800, 900)
  drag(maker, 1000, 800, 1200, 900)
  maker.click("Share")
  link = maker.value("Link")
  maker.close()
  "/?{link.cut('?').1 else ""}"
}

test "a link that's cut just after a wall gives the warning, and not another puzzle" {
  set_time_limit(120s)
  tab = open_tab(shared_link().cut('_').0)
  expect title(tab) == "The Fallen Passage" and tab.count(css("[role=tab]")) == 9
  expect tab.has_text(css(".toast"), "It may have been cut short.")
}

test "an early link and a new one for the same walls are one puzzle, with one star" {
  set_time_limit(120s)
  link = shared_link()
  tab = open_tab("/")
  tab.set_reduced_motion(true)
  for address in [link, "/?walls=600-900-800-900_1000-800-1200-900"] {
    tab.visit(address)
    expect stone_left(tab) == "6.2 m"
    expect verdict(tab)[1] == "Use 4.9 m of stone or less to earn a star."
    expect tallies(tab).map(tally => tally.cut(',').0)
      == ["8 of 8 mornings lit", "8 of 8 mornings lit", "10 of 10 mornings lit"]
  }

  drag(tab, 600, 900, 800, 900)
  drag(tab, 1000, 800, 1200, 900)
  tab.visit(link)
  expect stone_left(tab) == "1.3 m"
  expect verdict(tab) == ["The passage is true.", "You earned the star, with 4.9 m of stone."]
}
