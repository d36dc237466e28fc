// The canvas, and the pointer on it.
import browser
import page { Rect }
import ../paint/scene { paint }
import ../paint/sky { foothills_y }
import ../rules/geometry { Distance, Point }
import ../rules/horizon { plan_height, plan_width }
import ../state/clock
import ../state/game
import ../state/hand
import ../state/picture
import ../state/stillness
import ./caption { Caption }

// Only the pointer that began a gesture can go on with it. It's measured against where the plan was
// then, so that nothing but the pointer can turn a click into a drag.
data Gesture { pointer: Int, frame: Rect, is_in_sky: Bool }
type Cursor = draw | grab | sun | raise | widen | idle

var gesture: Gesture? = none
var cursor = Cursor.draw

// The canvas has as many pixels as the screen gives it, so that its lines are sharp.
var pixels_across = 900

pub view Plan() {
  task repaint {
    restart on picture.scene, @pixels_across

    await next_draw()
    paint_on(document.element("canvas#plan"))
  }

  <div class="plan" class.is-shaping={hand.is_shaping}>
    <canvas
      id="plan"
      class="cursor-{@cursor.name}"
      width={@pixels_across}
      height={@pixels_across * plan_height / plan_width}
      role="img"
      aria-label="Plan of the mound, with {game.layout.walls.size.with_noun("wall", "walls")}"
      on.mount={watch(element)}
      on.pointerdown={press(event)}
      on.pointermove={follow(event)}
      on.pointerup={if end_gesture(event) { hand.release() }}
      on.pointercancel={if end_gesture(event) { hand.cancel_drag() }}
    ></canvas>
    <Caption/>
  </div>
}

fn paint_on(canvas: HTMLCanvasElement) {
  if canvas.get_context("2d") is some(pen) { paint(pen, picture.scene) }
}

fn watch(canvas: HTMLCanvasElement) {
  ResizeObserver(_ => measure(canvas)).observe(canvas)

  // When the browser's graphics have crashed, it gives the canvas back empty.
  canvas.on_contextrestored(_ => paint_on(canvas))
}

fn measure(canvas: HTMLCanvasElement) {
  @pixels_across = (F64(canvas.client_width) * window.device_pixel_ratio).to_int_clamped(1, 2400)
}

fn press(event: PointerEvent) {
  is_second_pointer = @gesture is some(begun) and begun.pointer != event.id
  if event.button != 0 or is_second_pointer or not is_on_plan(event) { return }
  is_in_sky = cursor_at(event) == :sun
  (frame, reach) = (frame_of(event), reach_of(event))
  place = place_of(event, frame)
  @gesture = Gesture { pointer: event.id, frame, is_in_sky }
  stillness.freeze_until_lifted(event.id)
  if is_in_sky { return move_sun(place) }

  // The ring and the row of mounds use the arrow keys too, and a finger leaves the focus on them.
  if document.active_element is some(focused) { focused.blur() }
  hand.press(place, reach)
}

// The browser also sends the canvas a touch that only lands near it.
fn is_on_plan(event: PointerEvent) -> Bool {
  0.0 <= event.x <= event.width and 0.0 <= event.y <= event.height
}

fn follow(event: PointerEvent) {
  match @gesture {
    none => @cursor = cursor_at(event)
    some(begun) if begun.pointer != event.id => return
    some(begun) if begun.is_in_sky => move_sun(place_of(event, begun.frame))
    some(begun) => hand.move_to(place_of(event, begun.frame))
  }
}

// Returns false if this isn't the pointer that began it.
fn end_gesture(event: PointerEvent) -> Bool {
  if @gesture?.pointer != event.id { return false }
  @gesture = none
  true
}

fn move_sun(place: Point) {
  clock.go_to(game.layout.mound.horizon.day_nearest(place.x, clock.day))
}

fn cursor_at(event: PointerEvent) -> Cursor {
  place = place_of(event, frame_of(event))
  match hand.target_at(place, reach_of(event)) {
    some(:wall(_)) => :grab
    some(:feature(grip)) if grip.is_by_knob => :widen
    some(:feature(grip)) => if grip.feature is :hill(_) { :raise } else { :grab }
    _ if F64(place.y) < foothills_y => :sun
    some(:ground) => :draw
    none => :idle
  }
}

// Where the plan is in the window.
fn frame_of(event: PointerEvent) -> Rect {
  Rect {
    x: event.client_x - event.x,
    y: event.client_y - event.y,
    width: event.width,
    height: event.height,
  }
}

fn place_of(event: PointerEvent, frame: Rect) -> Point {
  scale = F64(plan_width) / frame.width
  Point {
    x: ((event.client_x - frame.x) * scale).round().to_int_clamped(0, plan_width),
    y: ((event.client_y - frame.y) * scale).round().to_int_clamped(0, plan_height),
  }
}

// How near a press has to be to take hold of a wall. A finger is given more room than a mouse.
fn reach_of(event: PointerEvent) -> Distance {
  pixels = if event.touch { 18.0 } else { 12.0 }
  (pixels * F64(plan_width) / event.width).to_int_clamped(20, 120)
}
