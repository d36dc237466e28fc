// What the maker is doing to the site, while the switch is on. It does for the site what
// hand.stet does for the walls.
import ../puzzles/ground { Objection, layout_on }
import ../rules/feature_grip { FeatureGrip, dragged, feature_grip_at, next_feature }
import ../rules/geometry { Distance, Point, Segment }
import ../rules/layout { Layout }
import ../rules/mound { Glyph }
import ../rules/shaping { Feature, moved, widened, with_another, with_carving_back, without }
import ../rules/site { Obstacle, Site }
import ../rules/starters { starter_rounds }
import ./game

// A run of nudges to one feature is one step for Undo, and so is a run of changes to its width.
type Run = nudges | widths
var run: Run? = none

// `moved_to` is none until the pointer has gone far enough that the press isn't a click.
data Drag { hold: FeatureGrip, pressed_at: Point, slack: Distance, moved_to: Point? = none }
type Outcome = allowed(Layout) | refused(Objection)

var drag: Drag? = none
var last_refusal: Objection? = none

pub var is_on = false
pub var selection: Feature? = none

// The site that letting go would ask for, and what would come of that.
live draft = draft_of(@drag, game.site)
live outcome = @draft.map(site => attempt(site, game.layout.walls))

pub live site_in_hand = @draft else game.site
pub live preview: Layout? = if @outcome is some(:allowed(layout)) { layout } else { none }
pub live is_draft_refused = @outcome is some(:refused(_))
pub live refusal: Objection? = if @outcome is some(:refused(why)) { why } else { @last_refusal }

pub fn switch(is_wanted: Bool) {
  let_go()
  @is_on = is_wanted
}

// Anything else that changes the site begins with this, since a feature is named by its place.
pub fn let_go() {
  @drag = none
  @selection = none
  @last_refusal = none
  @run = none
}

pub fn press(point: Point, reach: Distance) {
  found = feature_grip_at(game.site, @selection, point, reach)
  let_go()
  hold = found else return
  @selection = hold.feature
  @drag = Drag { hold, pressed_at: point, slack: reach / 3 }
}

pub fn move_to(point: Point) {
  if edit @drag is some(held) {
    is_click =
      held.moved_to is none and point.squared_distance(held.pressed_at) <= held.slack * held.slack
    if not is_click { held.moved_to = point }
  }
}

pub fn release() {
  asked = draft_of(@drag, game.site)
  @drag = none
  if asked is some(site) { _ = settle(site) }
}

pub fn cancel_drag() { @drag = none }

pub fn select_next(is_backward: Bool = false) {
  feature = next_feature(game.site, @selection, is_backward)
  let_go()
  @selection = feature
}

pub fn nudge(dx: Int, dy: Int) {
  feature = @selection else return
  go_on(:nudges, moved(game.site, feature, dx, dy))
}

pub fn widen(steps: Int) {
  if @selection is some(:round(kind, place)) {
    go_on(:widths, widened(game.site, kind, place, steps))
  }
}

fn go_on(kind: Run, site: Site) {
  if @drag is not none or site == game.site { return }
  if settle(site, is_same_step: @run == kind) { @run = kind }
}

pub fn add(kind: Obstacle) {
  let_go()
  place = game.site.rounds(kind).size
  for round in starter_rounds(game.layout, kind) {
    if settle(with_another(game.site, kind, round)) {
      @selection = :round(kind, place)
      return
    }

    // No other ground would help.
    if @last_refusal is some(:to_site(:too_many(_))) { return }
  }
}

pub fn put_back(glyph: Glyph) {
  let_go()
  if settle(with_carving_back(game.site, glyph)) { @selection = :carving(glyph) }
}

pub fn remove_selected() {
  feature = @selection else return
  @drag = none
  if settle(without(game.site, feature)) { let_go() }
}

// Makes the change if it's allowed, or else remembers why it wasn't. Returns whether it was made.
fn settle(site: Site, is_same_step: Bool = false) -> Bool {
  @last_refusal = none
  game.shape(site, is_same_step: is_same_step) catch why { @last_refusal = why }
  @last_refusal is none
}

fn draft_of(maybe_held: Drag?, site: Site) -> Site? {
  held = try maybe_held
  point = try held.moved_to
  dragged(site, held.hold, point.x - held.pressed_at.x, point.y - held.pressed_at.y)
}

fn attempt(site: Site, walls: [Segment]) -> Outcome {
  :allowed(layout_on(site, walls) catch why { return :refused(why) })
}
