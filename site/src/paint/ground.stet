// What lies flat: the turf, the marshes and the chamber's floor.
import browser
import math { tau }
import random
import ../rules/horizon { plan_height, plan_width }
import ../rules/layout { field_bottom, field_left, field_right, field_top }
import ../rules/mound { Disc, Mound }
import ./brush {
  Pen, Vector, begin_circle, chalk, fill_circle, glow, night, rgb, stroke, stroke_circle,
  stroke_through, trace_through,
}
import ./season { Season }
import ./sky { foothills_y }

pub fn paint_ground(pen: Pen, mound: Mound, season: Season) {
  turf = pen.create_linear_gradient(0, foothills_y, 0, plan_height)
  turf.add_color_stop(0, season.ground.css())
  turf.add_color_stop(1, season.ground.mixed(night, 0.5).css())
  pen.fill_style = turf
  pen.fill_rect(0, foothills_y - 2.0, plan_width, plan_height)
  paint_contours(pen, mound.chamber, season)
  paint_grass(pen, season)
  paint_pegs(pen)
  paint_marshes(pen, mound.marshes, season)
  paint_floor(pen, mound.chamber)
}

// The rise of the mound, as a surveyor would draw it.
fn paint_contours(pen: Pen, chamber: Disc, season: Season) {
  center = Vector.at(chamber.center)
  for ring in 1..=4 {
    radius = F64(chamber.radius + 30 + ring * 85)
    outline = List.filled_by(73, i => {
      angle = tau * F64(i) / 72.0
      center + Vector.at_angle(angle) * radius * (1.0 + 0.025 * (3.0 * angle + F64(ring)).sin())
    })

    stroke_through(pen, outline, season.grass.css(opacity: 0.13), 2.0)
    pen.fill_style = season.grass.css(opacity: 0.03)
    pen.fill()
  }
}

// Tufts are smaller toward the hills. The seed is fixed, so they stay put from frame to frame.
fn paint_grass(pen: Pen, season: Season) {
  var dice = random.new(11)
  pen.begin_path()
  for _ in 0..420 {
    depth = dice.float()
    root = Vector { x: dice.float() * F64(plan_width), y: foothills_y + 10.0 + depth * 1080.0 }
    trace_tuft(pen, root, 5.0 + 9.0 * depth * dice.float())
  }

  stroke(pen, season.grass.css(opacity: 0.22), 2.0, [])
}

fn trace_tuft(pen: Pen, root: Vector, height: F64) {
  for lean in [-1.0, 0.0, 1.0] {
    foot = root + Vector { x: lean * 3.0, y: 0.0 }
    trace_through(pen, [foot, foot + Vector { x: lean * 0.4, y: -1.0 } * height])
  }
}

// A cord runs round the field that can be built on.
fn paint_pegs(pen: Pen) {
  pen.begin_path()
  pen.rect(field_left, field_top, field_right - field_left, field_bottom - field_top)
  stroke(pen, chalk.css(opacity: 0.2), 2.0, [2.0, 14.0])
}

// All the banks go down before any water, so that pools that overlap look like one.
fn paint_marshes(pen: Pen, marshes: [Disc], season: Season) {
  bank = season.ground.mixed(season.grass, 0.25)
  water = rgb(24.0, 62.0, 84.0).mixed(season.sky, 0.25)
  for marsh in marshes {
    fill_circle(pen, Vector.at(marsh.center), F64(marsh.radius), bank.css())
  }

  for marsh in marshes {
    fill_circle(pen, Vector.at(marsh.center), F64(marsh.radius) - 5.0, water.css())
  }

  for marsh in marshes { paint_reeds(pen, marsh, season) }
}

fn paint_reeds(pen: Pen, marsh: Disc, season: Season) {
  var dice = random.new(marsh.center.x)
  for _ in 0..marsh.radius * marsh.radius / 1500 {
    reach = dice.float().sqrt() * (F64(marsh.radius) - 30.0)
    root = Vector.at(marsh.center) + Vector.at_angle(dice.float() * tau) * reach
    ripple = Vector { x: 8.0 + 12.0 * dice.float(), y: 0.0 }
    pen.begin_path()
    trace_through(pen, [root - ripple, root + ripple])
    if dice.chance(0.5) { trace_tuft(pen, root, 16.0) }
    stroke(pen, season.grass.css(opacity: 0.35), 2.0, [])
  }
}

// Flagstones, laid in rings.
fn paint_floor(pen: Pen, chamber: Disc) {
  (center, radius) = (Vector.at(chamber.center), F64(chamber.radius))
  joint = "rgb(0 0 0 / 0.35)"
  fill_circle(pen, center, radius, "#37323c")
  for ring in 1..=3 {
    (inner, outer) = (radius * (F64(ring) - 0.4) / 3.6, radius * (F64(ring) + 0.6) / 3.6)
    stroke_circle(pen, center, inner, joint, 2.0)
    for i in 0..ring * 6 {
      outward = Vector.at_angle(tau * F64(i) / F64(ring * 6) + F64(ring))
      stroke_through(pen, [center + outward * inner, center + outward * outer], joint, 2.0)
    }
  }

  stroke_circle(pen, center, radius, chalk.css(opacity: 0.2), 2.0)
}
