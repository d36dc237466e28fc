// The canvas.
import browser
import ../paint/scene { Scene, paint }
import ../rules/horizon { plan_height, plan_width }

pub view Plan(scene: Scene) {
  // The canvas has as many pixels as the screen gives it, so that its lines are sharp.
  var pixels_across = 900

  fn measure(canvas: HTMLCanvasElement) {
    @pixels_across = (F64(canvas.client_width) * window.device_pixel_ratio).to_int_clamped(1, 2400)
  }

  task repaint {
    restart on scene, @pixels_across

    await next_draw()
    if document.element("canvas#plan").get_context("2d") is some(pen) { paint(pen, scene) }
  }

  <canvas
    id="plan"
    width={@pixels_across}
    height={@pixels_across * plan_height / plan_width}
    role="img"
    aria-label="Plan of the mound"
    on.mount={ResizeObserver(_ => measure(element)).observe(element)}
  ></canvas>
}
