// What the player is doing to the walls: what's selected, what's being dragged, and what was
// refused.
import ../puzzles/gift { asking_for_light }
import ../rules/geometry { Distance, Point, Segment }
import ../rules/layout { Layout, Refusal }
import ../rules/light { survey }
import ../rules/sketch { Change, proposed }
import ../rules/snapping { snapped }
import ../rules/starters { starter_walls }
import ../rules/wall_grip { WallGrip, next_grip, wall_grip_at }
import ./game
import ./shaper

// `grip` is none for a new wall. `moved_to` is none until the pointer has gone far enough that the
// press isn't a click.
data Drag { grip: WallGrip?, pressed_at: Point, slack: Distance, moved_to: Point? = none }

// The wall under the pointer, and the layout that letting go would make.
pub data Draft { wall: Segment, outcome: Outcome }
pub type Outcome = allowed(Layout) | refused(Refusal)

var drag: Drag? = none
var last_refusal: Refusal? = none

// A run of nudges to one part is one step for Undo.
var is_nudging = false

pub var selection: WallGrip? = none

pub live draft = draft_of(@drag, game.layout)

// A draft that's allowed is shown as if it were built, so that the ring answers as the hand moves.
pub live shown = if @draft?.outcome is some(:allowed(layout)) {
  layout
} else {
  shaper.preview else game.layout
}

// On free ground the carvings are content with whatever they get.
live asking = if game.puzzle.kind == :free {
  asking_for_light(@shown.mound, @shown.walls)
} else {
  @shown.mound
}

pub live calendar = survey(@asking, @shown.walls)

pub live refusal: Refusal? = if @draft?.outcome is some(:refused(why)) {
  why
} else {
  @last_refusal
}

pub live is_dragging = @drag is not none

pub fn press(point: Point, reach: Distance) {
  let_go_of_everything()
  @selection = wall_grip_at(game.layout.walls, point, reach)
  @drag = Drag { grip: @selection, pressed_at: point, slack: reach / 3 }
}

pub fn move_to(point: Point) {
  if edit @drag is some(held) {
    is_click =
      held.moved_to is none and point.squared_distance(held.pressed_at) <= held.slack * held.slack
    if not is_click { held.moved_to = point }
  }
}

pub fn release() {
  held = @drag else return
  @drag = none
  change = change_of(held) else return
  new_end = WallGrip { wall: game.layout.walls.size, part: :finish }
  if settle(change) { @selection = held.grip else new_end }
}

pub fn cancel_drag() { @drag = none }

// Anything else that changes the walls begins with this, since a grip names a wall by its place.
pub fn let_go_of_everything() {
  @drag = none
  @selection = none
  @last_refusal = none
  @is_nudging = false
  shaper.let_go()
}

pub fn select_next() {
  grip = next_grip(@selection, game.layout.walls.size)
  let_go_of_everything()
  @selection = grip
}

pub fn nudge(dx: Int, dy: Int) {
  grip = @selection else return
  if @is_dragging { return }
  before = copy game.layout.walls
  _ = settle(:pull(grip, dx, dy), is_same_step: @is_nudging)
  if game.layout.walls != before { @is_nudging = true }
}

pub fn add_wall() {
  let_go_of_everything()
  place = game.layout.walls.size
  for wall in starter_walls(game.layout) {
    if settle(:add(wall)) {
      @selection = WallGrip { wall: place, part: :whole }
      return
    }

    // They all cost the same, and one that's further on could be refused for its ground instead.
    if @last_refusal is some(:out_of_stone) { return }
  }
}

pub fn remove_selected() {
  grip = @selection else return
  let_go_of_everything()
  _ = settle(:remove(grip.wall))
}

pub fn clear_walls() {
  let_go_of_everything()
  _ = settle(:clear)
}

pub fn build_chalk(marks: [Segment]) {
  let_go_of_everything()
  _ = settle(:build_chalk(marks))
}

pub fn start_again() {
  let_go_of_everything()
  game.start_again()
}

pub fn undo_step() {
  let_go_of_everything()
  game.undo_step()
}

pub fn redo_step() {
  let_go_of_everything()
  game.redo_step()
}

// Builds what's allowed, or else remembers why it wasn't. Returns whether it was built.
fn settle(change: Change, is_same_step: Bool = false) -> Bool {
  @last_refusal = none
  game.make(change, is_same_step: is_same_step) catch why { @last_refusal = why }
  @last_refusal is none
}

fn change_of(held: Drag) -> Change? {
  point = try held.moved_to
  grip = held.grip else return :draw(held.pressed_at, point)
  :pull(grip, snapped(point.x - held.pressed_at.x), snapped(point.y - held.pressed_at.y))
}

fn draft_of(maybe_held: Drag?, layout: Layout) -> Draft? {
  held = try maybe_held
  walls = proposed(layout, try change_of(held))
  Draft { wall: walls[held.grip?.wall else layout.walls.size], outcome: attempt(layout, walls) }
}

fn attempt(layout: Layout, walls: [Segment]) -> Outcome {
  :allowed(Layout(layout.mound, walls) catch why { return :refused(why) })
}
