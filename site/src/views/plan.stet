// The canvas, which is kept sharp and painted whenever its scene changes.
import browser
import ../paint/scene { paint }
import ../rules/horizon { plan_height, plan_width }
import ../state/game
import ../state/hand
import ../state/picture
import ./caption { Caption }
import ./plan_pointer

// The canvas has as many pixels as the screen gives it, so that its lines are sharp.
var pixels_across = 900

pub view Plan() {
  task repaint {
    restart on picture.scene, @pixels_across

    await next_draw()
    paint_on(document.element("canvas#plan"))
  }

  <div class="plan" class.is-shaping={hand.is_shaping}>
    <canvas
      id="plan"
      class="cursor-{plan_pointer.hover_cursor.name}"
      width={@pixels_across}
      height={@pixels_across * plan_height / plan_width}
      role="img"
      aria-label="Plan of the mound, with {game.layout.walls.size.with_noun("wall", "walls")}"
      on.mount={watch(element)}
      on.pointerdown={plan_pointer.press(event)}
      on.pointermove={plan_pointer.follow(event)}
      on.pointerup={plan_pointer.lift(event)}
      on.pointercancel={plan_pointer.lift(event, is_canceled: true)}
    ></canvas>
    <Caption/>
  </div>
}

fn paint_on(canvas: HTMLCanvasElement) {
  if canvas.get_context("2d") is some(pen) { paint(pen, picture.scene) }
}

fn watch(canvas: HTMLCanvasElement) {
  ResizeObserver(_ => measure(canvas)).observe(canvas)

  // When the browser's graphics have crashed, it gives the canvas back empty.
  canvas.on_contextrestored(_ => paint_on(canvas))
}

fn measure(canvas: HTMLCanvasElement) {
  @pixels_across = (F64(canvas.client_width) * window.device_pixel_ratio).to_int_clamped(1, 2400)
}
