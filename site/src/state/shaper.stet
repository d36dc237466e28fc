// What the maker is doing to the site, while the switch is on. It does for the site what
// hand.stet does for the walls.
import ../puzzles/ground { Objection }
import ../rules/mound { Glyph }
import ../rules/shaping {
  Feature, moved, next_feature, starter_rounds, widened, with_another, with_carving_back, without,
}
import ../rules/site { Obstacle, Site }
import ./game

// A run of nudges to one feature is one step for Undo, and so is a run of changes to its width.
type Run = nudges | widths
var run: Run? = none

pub var is_on = false
pub var selection: Feature? = none
pub var refusal: Objection? = none

pub fn switch(is_wanted: Bool) {
  let_go()
  @is_on = is_wanted
}

// Anything else that changes the site begins with this, since a feature is named by its place.
pub fn let_go() {
  @selection = none
  @refusal = none
  @run = none
}

pub fn select_next(is_backward: Bool = false) {
  feature = next_feature(game.site, @selection, is_backward)
  let_go()
  @selection = feature
}

pub fn nudge(dx: Int, dy: Int) {
  feature = @selection else return
  go_on(:nudges, moved(game.site, feature, dx, dy))
}

pub fn widen(steps: Int) {
  if @selection is some(:round(kind, place)) {
    go_on(:widths, widened(game.site, kind, place, steps))
  }
}

fn go_on(kind: Run, site: Site) {
  if site != game.site and settle(site, is_same_step: @run == kind) { @run = kind }
}

pub fn add(kind: Obstacle) {
  let_go()
  place = game.site.rounds(kind).size
  for round in starter_rounds(game.layout, kind) {
    if settle(with_another(game.site, kind, round)) {
      @selection = :round(kind, place)
      return
    }

    // No other ground would help.
    if @refusal is some(:to_site(:too_many(_))) { return }
  }
}

pub fn put_back(glyph: Glyph) {
  let_go()
  if settle(with_carving_back(game.site, glyph)) { @selection = :carving(glyph) }
}

pub fn remove_selected() {
  feature = @selection else return
  if settle(without(game.site, feature)) { let_go() }
}

// Makes the change if it's allowed, or else remembers why it wasn't. Returns whether it was made.
fn settle(site: Site, is_same_step: Bool = false) -> Bool {
  @refusal = none
  game.shape(site, is_same_step: is_same_step) catch why { @refusal = why }
  @refusal is none
}
