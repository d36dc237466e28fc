import random
import test_tabs { BrowserTab, TabStorageArea, css, open_tab, wait }
import ../helpers { drag, friends_in_row, open_mound, stone_left, title, verdict }

with test_tabs

const new_link = "/?walls=a600-900-800-900_1000-800-1200-900z"
const early_link = "/?walls=600-900-800-900"

test "a friend's puzzle doesn't take over a reload, and stays in the row without its link" {
  set_time_limit(120s)
  tab = open_tab(new_link)
  open_mound(tab, 3)
  drag(tab, 200, 600, 300, 600)
  tab.reload()
  expect title(tab) == "The Long Day" and stone_left(tab) == "2.9 m" and friends_in_row(tab) == 1
  tab.visit("/")
  expect title(tab) == "The Long Day" and friends_in_row(tab) == 1
  tab.visit(new_link)
  expect title(tab) == "A Friend's Passage"
  tab.reload()
  expect title(tab) == "A Friend's Passage" and stone_left(tab) == "6.2 m"
}

test "a newer link takes the older one's place, whose walls wait for its link" {
  set_time_limit(120s)
  tab = open_tab(new_link)
  drag(tab, 200, 600, 300, 600)
  expect stone_left(tab) == "4.9 m"
  tab.visit(early_link)
  expect friends_in_row(tab) == 1 and stone_left(tab) == "2.9 m"
  expect verdict(tab)[1] == "Use 2.3 m of stone or less to earn a star."
  tab.visit(new_link)
  expect stone_left(tab) == "4.9 m"
}

// Each of these puzzles is known by its stone.
table Known | seal: Int | stone: Str {
  first     | 1         | "6.0 m"
  second    | 2         | "9.0 m"
  free      | 9         | "24.0 m"
  sent      | 10        | "6.2 m"
  early     | 10        | "2.9 m"
}

type Move = follow | follow_cut | choose_mound | choose_friend | reload | visit

test "however two tabs come to the page, it opens the right puzzle, and lists the right friend's" {
  set_time_limit(960s)
  var tabs = [open_tab("/"), open_tab("/")], dice = random.new(1)
  var showing = [Known.first; 2], listed: List<Known?> = [none, none]
  var last_opened = Known.first, last_followed: Known? = none
  for _ in 0..50 {
    (who, move) = (dice.below(2), Move.all[dice.below(Move.all.size)])
    match move {
      :follow => {
        last_opened = if dice.chance(0.5) { :sent } else { :early }
        tabs[who].visit(if last_opened == :sent { new_link } else { early_link })
        last_followed = last_opened
        listed[who] = last_opened
        showing[who] = last_opened
      }
      :choose_mound | :choose_friend => {
        chosen = if move == :choose_mound {
          Known.all[dice.below(3)]
        } else {
          listed[who] else continue
        }

        tabs[who].click(css("[role=tab]:nth-of-type({chosen.seal})"))
        if chosen != showing[who] { last_opened = chosen }
        showing[who] = chosen
      }
      :reload => {
        tabs[who].reload()
        listed[who] = if showing[who].seal == 10 { showing[who] } else { last_followed }
      }
      :visit | :follow_cut => {
        cut = new_link.first_bytes(dice.between("/?walls=".size, new_link.size - 1))
        tabs[who].close()
        tabs[who] = open_tab(if move == :visit { "/" } else { cut })
        listed[who] = last_followed
        is_listed = last_opened.seal < 10 or last_opened == last_followed
        showing[who] = if is_listed { last_opened } else { :first }
      }
    }

    wait(50ms)
    expect stone_left(tabs[who]) == showing[who].stone
    expect friends_in_row(tabs[who]) == if listed[who] is none { 0 } else { 1 }
    if move is not (:choose_mound | :choose_friend) {
      expect tabs[who].screen().contains("It may have been cut short.") == (move == :follow_cut)
    }
  }
}

test "a reload stays on a friend's puzzle, though another tab has followed a newer link" {
  set_time_limit(120s)
  first = open_tab(new_link)
  _ = open_tab(early_link)
  wait(100ms)
  for _ in 0..3 {
    first.reload()
    expect stone_left(first) == "6.2 m" and friends_in_row(first) == 1
  }

  expect stone_left(open_tab("/")) == "2.9 m"
}

test "every cut of a link gives the warning, and leaves the friend's puzzle that was open last" {
  set_time_limit(480s)
  tab = open_tab(early_link)
  for size in "/?walls=".size..new_link.size {
    tab.visit(new_link.first_bytes(size))
    expect tab.has_text(css(".toast"), "It may have been cut short.")
    expect friends_in_row(tab) == 1 and stone_left(tab) == "2.9 m"
  }
}

test "a reload stays on a friend's puzzle when the browser's storage is full" {
  set_time_limit(120s)
  tab = open_tab("/")
  tab.set_storage_full(true)
  tab.visit(new_link)
  tab.reload()
  expect stone_left(tab) == "6.2 m"
}

test "Back returns to the puzzle that was open before a link was followed" {
  set_time_limit(120s)
  tab = open_tab(new_link)
  tab.visit(early_link)
  tab.back()
  expect stone_left(tab) == "6.2 m"
}

test "a reload stays on the first mound, though another tab has chosen the third" {
  set_time_limit(120s)
  (first, second) = (open_tab("/"), open_tab("/"))
  open_mound(second, 3)
  wait(100ms)
  first.reload()
  expect title(first) == "The Fallen Passage"
}

// A kill loses the latest of what was saved. Storage has a copy of `:unsent`, which it puts back a
// moment after the next page opens. It leaves a key that this page has written, but only if the
// player has touched the page, so the tests try both.
type Texts = Map<Text, Text>

fn texts_in(tab: BrowserTab, area: TabStorageArea) -> Texts {
  Map.of(tab.stored_keys(area), key => (key, tab.stored(area, key) else ""))
}

fn rewind(tab: BrowserTab, area: TabStorageArea, texts: Texts) {
  for key in tab.stored_keys(area) { tab.store(area, key, texts.get(key), is_heard: false) }
}

fn known_by(tab: BrowserTab) -> Text { tab.texts(css("#stone"))[0].words().list()[3] + " m" }

const third_link = "/?walls=a600-900-900-900z"

type Since = nothing | follow | choose | choose_same | choose_and_reload | build | hint

test "what a kill took comes back, but never in place of what the player has done since" {
  set_time_limit(120s)
  (first_address, lost_mound) = each(("/", false), (early_link, false), (early_link, true))
  (since, spares_new_keys) = (each(Since.all), each(false, true))

  killed = open_tab(first_address)
  (local, unsent) = (texts_in(killed, :local), texts_in(killed, :unsent))
  wait(1s)
  killed.visit(new_link)
  if lost_mound { open_mound(killed, 2) }
  kept = texts_in(killed, :unsent)
  rewind(killed, :local, local)
  rewind(killed, :unsent, unsent)
  killed.close()
  wait(1s)

  tab = open_tab(if since == :follow { third_link } else { "/" })
  match since {
    :nothing | :follow => {}
    :choose | :choose_and_reload => open_mound(tab, 3)
    :choose_same => tab.click(css("[role=tab][aria-selected=true]"))
    :build => drag(tab, 200, 600, 300, 600)
    :hint => tab.click("Hint")
  }

  if since == :choose_and_reload { tab.reload() }
  (showing, left) = (known_by(tab), stone_left(tab))
  for key, text in kept {
    is_new = tab.stored(:unsent, key) != unsent.get(key)
    if not (is_new and spares_new_keys) { tab.store(:unsent, key, text) }
  }

  wait(100ms)
  last_opened = if since != :nothing { showing } else if lost_mound { "9.0 m" } else { "6.2 m" }
  expect known_by(tab) == last_opened and (since == :nothing or stone_left(tab) == left)

  // A second kill leaves only the copy.
  if spares_new_keys { rewind(tab, :local, Texts()) }
  later = open_tab("/")

  // The older friend's puzzle isn't in the row on a later visit.
  expect known_by(later) == if last_opened == "2.9 m" { "6.0 m" } else { last_opened }
  for visit in [tab, later] {
    open_mound(visit, 4)
    expect friends_in_row(visit) == 1
    visit.click(css("[role=tab]:nth-of-type(10)"))
    expect known_by(visit) == if since == :follow { showing } else { "6.2 m" }
  }
}

test "a link that's followed after a kill is kept, though the clock has been set back since" {
  tab = open_tab(new_link)
  for key in ["midwinter-opened", "midwinter-followed"] {
    tab.store(:unsent, key, `{"id":"gift-600-900-800-900","at":99999999999999}`)
  }

  wait(100ms)
  expect known_by(tab) == "6.2 m" and known_by(open_tab("/")) == "6.2 m"
}

test "a tab that nobody has touched doesn't follow another tab's choices" {
  set_time_limit(120s)
  idle = open_tab("/")
  busy = open_tab(new_link)
  open_mound(busy, 3)
  wait(100ms)
  expect title(idle) == "The Fallen Passage" and friends_in_row(idle) == 0
}
