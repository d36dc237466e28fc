// What the keys and buttons do to the site, while the switch is on.
import ../rules/feature_grip { next_feature }
import ../rules/mound { Glyph }
import ../rules/shaping { widened, with_another, with_carving_back, without }
import ../rules/site { Obstacle }
import ../rules/starters { starter_rounds }
import ./game
import ./hand

pub fn select_next(is_backward: Bool = false) {
  hand.select(:feature(next_feature(game.site, hand.selected_feature, is_backward)))
}

pub fn widen(steps: Int) {
  if hand.selected_feature is some(:round(kind, place)) {
    hand.go_on(:widths, :shape(widened(game.site, kind, place, steps)))
  }
}

pub fn add(kind: Obstacle) {
  hand.let_go()
  place = game.site.rounds(kind).size
  for round in starter_rounds(game.layout, kind) {
    if hand.settle(:shape(with_another(game.site, kind, round))) {
      return hand.select(:feature(:round(kind, place)))
    }

    // No other ground would help.
    if hand.refusal is some(:to_site(:too_many(_))) { return }
  }
}

pub fn put_back(glyph: Glyph) {
  hand.let_go()
  if hand.settle(:shape(with_carving_back(game.site, glyph))) {
    hand.select(:feature(:carving(glyph)))
  }
}

// The last carving can't be removed, and stays selected.
pub fn remove_selected() {
  feature = hand.selected_feature else return
  hand.cancel_drag()
  if hand.settle(:shape(without(game.site, feature))) { hand.let_go() }
}
