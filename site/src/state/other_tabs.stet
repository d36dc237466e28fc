// Two tabs on one mound show the same walls, so that neither overwrites the other's work unseen.
import ./game
import ./hand

task follow_other_tabs {
  run while game.is_outdated

  hand.let_go()
  game.load_again()
}
