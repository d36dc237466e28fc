// Follows a mouse or a finger on the plan, and turns its pixels into centimeters.
import browser
import page { Rect }
import ../rules/geometry { Distance, Point }
import ../rules/horizon { plan_height, plan_width }
import ../state/clock
import ../state/game
import ../state/hand
import ./cursor { Cursor, cursor_at }
import ./first_pointer { first_pointer }

// A gesture is measured against where the plan was when it began, so that nothing but the pointer
// can turn a click into a drag.
data Gesture { frame: Rect, is_in_sky: Bool }

live pointer = first_pointer()
var gesture: Gesture? = none
pub var hover_cursor = Cursor.draw

pub fn press(event: PointerEvent) {
  if not (is_on_plan(event) and @pointer.begins(event)) { return }
  (frame, reach) = (frame_of(event), reach_of(event))
  place = place_of(event, frame)
  is_in_sky = cursor_at(place, reach) == :sun
  @gesture = Gesture { frame, is_in_sky }
  if is_in_sky { return move_sun(place) }

  // The ring and the row of mounds use the arrow keys too, and a finger leaves the focus on them.
  if document.active_element is some(focused) { focused.blur() }
  hand.press(place, reach)
}

pub fn follow(event: PointerEvent) {
  match @gesture {
    none => @hover_cursor = cursor_at(place_of(event, frame_of(event)), reach_of(event))
    some(_) if not @pointer.owns(event) => return
    some(begun) if begun.is_in_sky => move_sun(place_of(event, begun.frame))
    some(begun) => hand.move_to(place_of(event, begun.frame))
  }
}

pub fn lift(event: PointerEvent, is_canceled: Bool = false) {
  if not @pointer.ends(event) { return }
  @gesture = none
  if is_canceled { hand.cancel_drag() } else { hand.release() }
}

fn move_sun(place: Point) {
  clock.go_to(game.layout.mound.horizon.day_nearest(place.x, clock.day))
}

// The browser also sends the canvas a touch that only lands near it.
fn is_on_plan(event: PointerEvent) -> Bool {
  0.0 <= event.x <= event.width and 0.0 <= event.y <= event.height
}

// Where the plan is in the window.
fn frame_of(event: PointerEvent) -> Rect {
  Rect {
    x: event.client_x - event.x,
    y: event.client_y - event.y,
    width: event.width,
    height: event.height,
  }
}

fn place_of(event: PointerEvent, frame: Rect) -> Point {
  scale = F64(plan_width) / frame.width
  Point {
    x: ((event.client_x - frame.x) * scale).round().to_int_clamped(0, plan_width),
    y: ((event.client_y - frame.y) * scale).round().to_int_clamped(0, plan_height),
  }
}

// How near a press has to be to take hold of a wall. A finger is given more room than a mouse.
fn reach_of(event: PointerEvent) -> Distance {
  pixels = if event.touch { 18.0 } else { 12.0 }
  (pixels * F64(plan_width) / event.width).to_int_clamped(20, 120)
}
