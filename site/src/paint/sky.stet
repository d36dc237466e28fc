// The dawn, the sun and the hills.
import browser
import random
import ../rules/horizon { Horizon, level_y, plan_width }
import ../rules/year { day_after }
import ./brush { Pen, Vector, chalk, fill_circle, fill_polygon, glow, gold, rgb }
import ./season { Season }

const width = F64(plan_width)

// Where the hills give way to the plan.
pub const foothills_y = 420.0

// On a whole day this is that day's sunrise. Between two days, the sun slides along the skyline.
pub fn sun_at(horizon: Horizon, time: F64) -> Vector {
  today = day_after(0, count: time.floor().to_int_clamped())
  (from, to) = (Vector.at(horizon.sunrise(today)), Vector.at(horizon.sunrise(day_after(today))))
  from + (to - from) * (time - time.floor())
}

pub fn paint_sky(pen: Pen, sun: Vector, season: Season) {
  sky = pen.create_linear_gradient(0, 0, 0, F64(level_y) - 30.0)
  sky.add_color_stop(0, season.sky.css())
  sky.add_color_stop(0.45, season.sky.mixed(season.dawn, 0.3).css())
  sky.add_color_stop(1, season.dawn.css())
  pen.fill_style = sky
  pen.fill_rect(0, 0, width, foothills_y)
  paint_stars(pen, sun)
  glow(pen, sun, 620.0, rgb(255.0, 176.0, 96.0), 0.85)
  glow(pen, sun, 150.0, rgb(255.0, 240.0, 190.0), 1.0)
  fill_circle(pen, sun, 30.0, "#fffbe8")
}

fn paint_stars(pen: Pen, sun: Vector) {
  var dice = random.new(7)
  for _ in 0..90 {
    star = Vector { x: dice.float() * width, y: dice.float() * 190.0 }
    brightness = (1.0 - star.y / 190.0) * min((star - sun).length() / 1100.0, 1.0)
    fill_circle(pen, star, 1.0 + dice.float() * 1.6, chalk.css(opacity: brightness * 0.8))
  }
}

// The farthest ridge is the true skyline. The nearer two are scenery, and stay below it.
pub fn paint_hills(pen: Pen, horizon: Horizon, sun: Vector, season: Season) {
  fill_ridge(pen, season.hills.css(), x => F64(level_y) - horizon.height_at(x))
  fill_ridge(
    pen,
    season.hills.mixed(season.ground, 0.35).css(),
    x => 352.0 - horizon.height_at(x) * 0.3 + 10.0 * (x / 130.0).sin(),
  )
  fill_ridge(
    pen,
    season.hills.mixed(season.ground, 0.7).css(),
    x => 378.0 + 9.0 * (x / 210.0 + 2.0).sin() + 4.0 * (x / 67.0).sin(),
  )
  fill_ridge(pen, season.ground.css(), x => 408.0 + 6.0 * (x / 260.0).sin())
  pen.global_composite_operation = :screen
  glow(pen, sun, 1500.0, rgb(255.0, 140.0, 60.0), 0.28)
  glow(pen, sun, 130.0, gold, 0.8)
  pen.global_composite_operation = :source_over
}

fn fill_ridge(pen: Pen, color: Str, y_at: fn(F64) -> F64) {
  var outline: List<Vector> = [Vector { x: 0.0, y: foothills_y }]
  for x in 0..=plan_width by 12 { outline.push(Vector { x: F64(x), y: y_at(F64(x)) }) }
  outline.push(Vector { x: width, y: foothills_y })
  fill_polygon(pen, outline, color)
}
