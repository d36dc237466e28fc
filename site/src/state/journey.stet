// Going from one mound to another.
import browser
import widgets/toasts
import ./clock
import ./game
import ./hand
import ./overlay
import ./place
import ./shaper

pub fn visit(number: Size) {
  if number == game.number { return }
  hand.let_go_of_everything()
  shaper.switch(false)
  overlay.reset()
  game.open(game.puzzles[number])
  place.remember_open(game.puzzle.id)
  place.mark_tab(game.puzzle.id)
  clock.go_to(game.puzzle.first_morning())
}

task begin_on_a_wanted_morning { clock.go_to(game.puzzle.first_morning()) }

task arrive {
  place.remember_link()
  if place.has_bad_link {
    toasts.show(
      "That link doesn't hold a puzzle. It may have been cut short.",
      kind: :warning,
      duration: 10s,
    )
  }

  place.mark_tab(game.puzzle.id)

  // Back can bring this page out of the browser's cache, after a later one has marked the tab.
  window.on_pageshow(_ => place.mark_tab(game.puzzle.id))
}

// Two tabs on one mound show the same walls, so that neither overwrites the other's work unseen.
task follow_other_tabs {
  run while game.is_outdated

  hand.let_go_of_everything()
  game.load_again()
}
