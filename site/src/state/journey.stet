// Going from one mound to another.
import ../puzzles/puzzle { Puzzle }
import ./clock
import ./game
import ./hand
import ./overlay
import ./place

pub fn visit(number: Size) {
  if number == game.number { return }
  chosen = copy game.puzzles[number]
  place.remember_open(chosen.id)
  go_to(chosen)
}

pub fn go_to(puzzle: Puzzle) {
  hand.switch(false)
  overlay.reset()
  game.open(puzzle)
  place.mark_tab(game.puzzle.id)
  clock.go_to(game.puzzle.first_morning())
}
