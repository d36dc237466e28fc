// The shadows, and the beam that gets into the chamber.
import browser
import ../rules/geometry { Segment }
import ../rules/mound { Disc, Stone }
import ./brush { Pen, Vector, glow, gold, night, rgb, trace_through }

// Far enough that a shadow always runs off the plan.
const far = 40000.0

const ray_count = 240

pub fn paint_shadows(pen: Pen, sun: Vector, stones: [Stone]) {
  // They're filled as one shape, so that two shadows are no darker than one.
  pen.begin_path()
  for stone in stones {
    (from, to) = (Vector.at(stone.spine.from), Vector.at(stone.spine.to))
    trace_shadow(pen, sun, from, to)
    for end in [from, to] {
      (left, right) = tangents(sun, end, F64(stone.radius))
      trace_shadow(pen, sun, left, right)
    }
  }

  pen.fill_style = night.css(opacity: 0.45)
  pen.fill()
}

// Every shadow is traced in the same direction, or two that overlap would cancel.
fn trace_shadow(pen: Pen, sun: Vector, a: Vector, b: Vector) {
  (first, second) = if (a - sun).cross(b - sun) > 0.0 { (a, b) } else { (b, a) }
  trace_through(pen, [first, second, beyond(sun, second), beyond(sun, first)])
  pen.close_path()
}

fn beyond(sun: Vector, place: Vector) -> Vector {
  sun + Vector.at_angle((place - sun).angle()) * far
}

// Where the sun's rays graze a circle.
fn tangents(sun: Vector, center: Vector, radius: F64) -> (Vector, Vector) {
  away = center - sun
  spread = min(radius / away.length(), 1.0).asin()
  reach = away.length() * spread.cos()
  (
    sun + Vector.at_angle(away.angle() - spread) * reach,
    sun + Vector.at_angle(away.angle() + spread) * reach,
  )
}

// A shaft is a run of rays that all reach the floor. It's listed by where each leaves the floor.
pub fn shafts(sun: Vector, floor: Disc, stones: [Stone]) -> List<List<Vector>> {
  (center, radius) = (Vector.at(floor.center), F64(floor.radius))
  away = center - sun
  var found = List<List<Vector>>(), shaft = List<Vector>()
  for ray in 1..ray_count {
    miss = radius * (2.0 * F64(ray) / F64(ray_count) - 1.0)
    turn = (miss / away.length()).asin()
    heading = Vector.at_angle(away.angle() + turn)
    middle = sun + heading * away.length() * turn.cos()
    line = Segment { from: sun.nearest_point(), to: middle.nearest_point() }
    if stones.all(stone => line.clears(stone.spine, stone.radius)) {
      shaft.push(middle + heading * (radius * radius - miss * miss).sqrt())
    } else if not shaft.is_empty() {
      found.push(replace(edit shaft, []))
    }
  }

  if not shaft.is_empty() { found.push(shaft) }
  found
}

pub fn paint_beam(pen: Pen, sun: Vector, floor: Disc, stones: [Stone]) {
  reach = (Vector.at(floor.center) - sun).length() + F64(floor.radius)
  light = pen.create_radial_gradient(sun.x, sun.y, 0, sun.x, sun.y, reach)
  light.add_color_stop(0, rgb(255.0, 246.0, 210.0).css(opacity: 0.9))
  light.add_color_stop(0.3, gold.css(opacity: 0.55))
  light.add_color_stop(1, rgb(255.0, 184.0, 70.0).css(opacity: 0.6))

  pen.begin_path()
  for shaft in shafts(sun, floor, stones) {
    trace_through(pen, [sun] + shaft)
    pen.close_path()
  }

  pen.save()
  pen.shadow_color = "rgb(255 160 40 / 0.7)"
  pen.shadow_blur = 22
  pen.fill_style = light
  pen.fill()
  pen.restore()
}
