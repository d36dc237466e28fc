// What the keys and buttons do to the walls.
import ../rules/geometry { Segment }
import ../rules/sketch { Change }
import ../rules/starters { starter_walls }
import ../rules/wall_grip { WallGrip, next_grip }
import ./game
import ./hand

pub fn select_next() {
  grip = next_grip(hand.selected_wall, game.layout.walls.size) else return
  hand.select(:wall(grip))
}

pub fn add_wall() {
  hand.let_go()
  place = game.layout.walls.size
  for wall in starter_walls(game.layout) {
    if hand.settle(:build(:add(wall))) {
      return hand.select(:wall(WallGrip { wall: place, part: :whole }))
    }

    // They all cost the same, and one that's further on could be refused for its ground instead.
    if hand.refusal is some(:to_walls(:out_of_stone)) { return }
  }
}

pub fn remove_selected() {
  grip = hand.selected_wall else return
  build(:remove(grip.wall))
}

pub fn clear_walls() { build(:clear) }
pub fn build_chalk(marks: [Segment]) { build(:build_chalk(marks)) }

fn build(change: Change) {
  hand.let_go()
  _ = hand.settle(:build(change))
}
