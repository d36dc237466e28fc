// What the player is doing to the walls: what's selected, what's being dragged, and what was
// refused.
import ../rules/geometry { Distance, Point, Segment }
import ../rules/layout { Layout, Refusal }
import ../rules/light { survey }
import ../rules/sketch { Grip, grip_at, pulled, seed_at, snapped, with_wall }
import ./game

// `moved_to` is none until the pointer has gone far enough that the press isn't a click.
data Drag { grip: Grip, wall: Segment, pressed_at: Point, slack: Distance, moved_to: Point? = none }

// The wall under the pointer, and the layout that letting go would make.
pub data Draft { wall: Segment, outcome: Outcome }
pub type Outcome = allowed(Layout) | refused(Refusal)

var drag: Drag? = none
var last_refusal: Refusal? = none
pub var selection: Grip? = none

pub live draft = draft_of(@drag, game.layout)

// A draft that's allowed is shown as if it were built, so that the ring answers as the hand moves.
pub live shown = if @draft?.outcome is some(:allowed(layout)) { layout } else { game.layout }
pub live calendar = survey(@shown.mound, @shown.walls)

pub live refusal: Refusal? = if @draft?.outcome is some(:refused(why)) {
  why
} else {
  @last_refusal
}

pub live is_dragging = @drag is not none

pub fn press(point: Point, reach: Distance) {
  let_go_of_everything()
  walls = game.layout.walls
  @selection = grip_at(walls, point, reach)
  grip = @selection else Grip { wall: walls.size, part: :finish }
  @drag = Drag {
    grip,
    wall: walls.get(grip.wall) else seed_at(point),
    pressed_at: point,
    slack: reach / 3,
  }
}

pub fn move_to(point: Point) {
  if edit @drag is some(held) {
    is_click =
      held.moved_to is none and point.squared_distance(held.pressed_at) <= held.slack * held.slack
    if not is_click { held.moved_to = point }
  }
}

pub fn release() {
  held = @drag else return
  outcome = draft_of(held, game.layout)?.outcome
  @drag = none
  if outcome is some(decided) and settle(decided) { @selection = held.grip }
}

pub fn cancel_drag() { @drag = none }

// Anything else that changes the walls begins with this, since a grip names a wall by its place.
pub fn let_go_of_everything() {
  @drag = none
  @selection = none
  @last_refusal = none
}

pub fn remove_selected() {
  grip = @selection else return
  let_go_of_everything()
  var walls = copy game.layout.walls
  _ = walls.remove(grip.wall)
  _ = settle(attempt(game.layout, walls))
}

pub fn clear_walls() {
  let_go_of_everything()
  _ = settle(attempt(game.layout, []))
}

pub fn undo_step() {
  let_go_of_everything()
  game.undo_step()
}

pub fn redo_step() {
  let_go_of_everything()
  game.redo_step()
}

// Builds what's allowed, or else remembers why it wasn't. Returns whether it was built.
fn settle(outcome: Outcome) -> Bool {
  match outcome {
    :allowed(layout) => game.build(layout)
    :refused(why) => @last_refusal = why
  }

  outcome is :allowed(_)
}

fn draft_of(maybe_held: Drag?, layout: Layout) -> Draft? {
  held = try maybe_held
  point = try held.moved_to
  (dx, dy) = (snapped(point.x - held.pressed_at.x), snapped(point.y - held.pressed_at.y))
  wall = pulled(layout, held.grip, held.wall, dx, dy)
  Draft { wall, outcome: attempt(layout, with_wall(layout.walls, held.grip.wall, wall)) }
}

fn attempt(layout: Layout, walls: [Segment]) -> Outcome {
  :allowed(Layout(layout.mound, walls) catch why { return :refused(why) })
}
