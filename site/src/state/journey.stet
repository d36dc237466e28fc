// Going from one mound to another.
import browser
import widgets/toasts
import ../puzzles/puzzle { Puzzle }
import ./clock
import ./game
import ./hand
import ./overlay
import ./place

// The player has pressed something on this visit.
var has_begun = false

pub fn visit(number: Size) {
  if number == game.number { return }
  chosen = copy game.puzzles[number]
  place.remember_open(chosen.id)
  go_to(chosen)
}

fn go_to(puzzle: Puzzle) {
  hand.switch(false)
  overlay.reset()
  game.open(puzzle)
  place.mark_tab(game.puzzle.id)
  clock.go_to(game.puzzle.first_morning())
}

task begin_on_a_wanted_morning { clock.go_to(game.puzzle.first_morning()) }

task arrive {
  place.remember_link()
  if place.has_bad_link {
    toasts.show(
      "That link doesn't hold a puzzle. It may have been cut short.",
      kind: :warning,
      duration: 10s,
    )
  }

  place.mark_tab(game.puzzle.id)

  // Back can bring this page out of the browser's cache, after a later one has marked the tab.
  window.on_pageshow(_ => place.mark_tab(game.puzzle.id))
}

task notice_first_press {
  await Window.wait_for(["pointerdown", "keydown", "click"])
  @has_begun = true
}

// After a kill, the page may open before it knows where the player had got to.
task take_up_recovered_place {
  restart on place.recovered_open, place.recovered_friend

  if place.recovered_friend is some(id) { game.list_friend(id) }
  wanted = game.listed(place.recovered_open else return)
  if wanted.id == game.puzzle.id { return }
  if @has_begun {
    place.remember_open(game.puzzle.id)
  } else if place.asked_for is none {
    go_to(wanted)
  }
}

// Two tabs on one mound show the same walls, so that neither overwrites the other's work unseen.
task follow_other_tabs {
  run while game.is_outdated

  hand.let_go()
  game.load_again()
}
