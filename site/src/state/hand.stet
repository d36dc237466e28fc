// What the player is doing on the plan: what's selected, what's being dragged, and what was
// refused. It serves the walls and the site alike. The commands that only suit one of them are in
// builder.stet and shaper.stet.
import ../puzzles/gift { asking_for_light }
import ../puzzles/ground { Objection, layout_on }
import ../rules/drag { Drag, Request, Target }
import ../rules/feature_grip { feature_grip_at }
import ../rules/geometry { Distance, Point }
import ../rules/layout { Layout }
import ../rules/light { survey }
import ../rules/shaping { Feature, moved }
import ../rules/sketch { proposed }
import ../rules/wall_grip { WallGrip, wall_grip_at }
import ./game

pub type Selection = wall(WallGrip) | feature(Feature)

// A run of nudges to one thing is one step for Undo, and so is a run of changes to its width.
pub type Run = nudges | widths

type Outcome = allowed(Layout) | refused(Objection)

// The "Shape the mound" switch.
pub var is_shaping = false

pub var selection: Selection? = none
var drag: Drag? = none
var run: Run? = none
var last_refusal: Objection? = none

pub live selected_wall: WallGrip? = if @selection is some(:wall(grip)) { grip } else { none }
pub live selected_feature: Feature? = if @selection is some(:feature(it)) { it } else { none }
pub live is_pressed = @drag is not none

// What letting go would ask for, and what would come of that.
live draft = @drag?.request(game.site)
live outcome = @draft.map(request => attempt(request))
pub live has_draft = @draft is not none
pub live is_draft_refused = @outcome is some(:refused(_))
pub live refusal: Objection? = if @outcome is some(:refused(why)) { why } else { @last_refusal }

// The site and the walls as the hand has them, even if they can't stay so.
pub live site = if @draft is some(:shape(asked)) { asked } else { game.site }

pub live walls = if @draft is some(:build(change)) {
  proposed(game.layout, change)
} else {
  game.layout.walls
}

// While a wall is being drawn, the hand has its far end.
pub live new_end: WallGrip? = if @draft is some(:build(:draw(_, _))) {
  WallGrip { wall: game.layout.walls.size, part: :finish }
} else {
  none
}

// A draft that's allowed is shown as if it were made, so that the ring answers as the hand moves.
pub live shown = if @outcome is some(:allowed(layout)) { layout } else { game.layout }

// On free ground the carvings are content with whatever they get.
live asking = if game.puzzle.kind == :free {
  asking_for_light(@shown.mound, @shown.walls)
} else {
  @shown.mound
}

pub live calendar = survey(@asking, @shown.walls)

// This lets go too, whichever way the switch was.
pub fn switch(wants_shaping: Bool) {
  let_go()
  @is_shaping = wants_shaping
}

// The switch decides what a press takes. All that follows goes by what it took.
pub fn target_at(point: Point, reach: Distance) -> Target? {
  if @is_shaping {
    return :feature(try feature_grip_at(game.site, @selected_feature, point, reach))
  }

  grip = wall_grip_at(game.layout.walls, point, reach) else return :ground
  :wall(grip)
}

pub fn press(point: Point, reach: Distance) {
  found = target_at(point, reach)
  let_go()
  target = found else return
  @drag = Drag(target, point, reach)
  @selection = match target {
    :ground => none
    :wall(grip) => :wall(grip)
    :feature(grip) => :feature(grip.feature)
  }
}

pub fn move_to(point: Point) {
  if edit @drag is some(begun) { begun.move_to(point) }
}

pub fn release() {
  (asked, drawn) = (copy @draft, @new_end)
  @drag = none
  request = asked else return
  if settle(request) and drawn is some(end) { @selection = :wall(end) }
}

pub fn cancel_drag() { @drag = none }

// Walls and features are named by their places in a list, so whatever adds or removes one lets go.
pub fn let_go() {
  @selection = none
  @drag = none
  @run = none
  @last_refusal = none
}

pub fn select(chosen: Selection) {
  let_go()
  @selection = chosen
}

pub fn nudge(dx: Int, dy: Int) {
  match (@selection else return) {
    :wall(grip) => go_on(:nudges, :build(:pull(grip, dx, dy)))
    :feature(feature) => go_on(:nudges, :shape(moved(game.site, feature, dx, dy)))
  }
}

// A request that changes nothing, such as one that's refused, neither begins a run nor ends one.
pub fn go_on(kind: Run, request: Request) {
  if @is_pressed { return }
  before = copy game.design
  _ = settle(request, is_same_step: @run == kind)
  if game.design != before { @run = kind }
}

// Makes the change if it's allowed, or else remembers why it wasn't. Returns whether it was.
pub fn settle(request: Request, is_same_step: Bool = false) -> Bool {
  @last_refusal = none
  match request {
    :build(change) => game.make(change, is_same_step: is_same_step) catch why {
      @last_refusal = :to_walls(why)
    }
    :shape(next) => game.shape(next, is_same_step: is_same_step) catch why { @last_refusal = why }
  }

  @last_refusal is none
}

fn attempt(request: Request) -> Outcome {
  match request {
    :build(_) =>
      :allowed(Layout(game.layout.mound, @walls) catch why { return :refused(:to_walls(why)) })
    :shape(next) => :allowed(layout_on(next, @walls) catch why { return :refused(why) })
  }
}

pub fn start_again() {
  let_go()
  game.start_again()
}

pub fn undo_step() {
  let_go()
  game.undo_step()
}

pub fn redo_step() {
  let_go()
  game.redo_step()
}
