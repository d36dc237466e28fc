// The way in, as a line of footprints, and the person who has to fit along it.
import browser
import math { tau }
import ../rules/corridor { person_radius }
import ../rules/geometry { Point }
import ./brush { Pen, Vector, chalk, fill_circle, night, stroke }

const stride = 34.0

data Stance { place: Vector, heading: F64 }

pub fn paint_footprints(pen: Pen, route: [Point]) {
  pen.fill_style = chalk.css(opacity: 0.3)
  for i in 1..(length_of(route) / stride).to_int_clamped() {
    Stance { place, heading } = stance_at(route, F64(i) * stride)
    foot = place + Vector.at_angle(heading + tau / 4.0) * if i % 2 == 0 { 7.0 } else { -7.0 }
    pen.begin_path()
    pen.ellipse(foot.x, foot.y, 7, 3.5, heading, 0, tau)
    pen.fill()
  }
}

// Seen from above, and just as wide as the rule says. `progress` goes from 0 at the gate to 1.
pub fn paint_visitor(pen: Pen, route: [Point], progress: F64) {
  distance = length_of(route) * progress
  Stance { place, heading } = stance_at(route, distance)
  sway = 0.18 * (distance / stride * tau / 2.0).sin()
  pen.begin_path()
  pen.ellipse(place.x, place.y, 16, person_radius, heading + sway, 0, tau)
  pen.fill_style = "#3f9c96"
  pen.fill()
  stroke(pen, night.css(opacity: 0.7), 2.5, [])
  fill_circle(pen, place + Vector.at_angle(heading) * 7.0, 10.5, "#f0c9a0")
  fill_circle(pen, place + Vector.at_angle(heading) * 2.0, 12.0, "#4a2c1c")
}

fn legs_of(route: [Point]) -> List<Vector> {
  List.filled_by(route.size - 1, i => Vector.at(route[i + 1]) - Vector.at(route[i]))
}

fn length_of(route: [Point]) -> F64 { math.sum_of(legs_of(route), leg => leg.length()) }

fn stance_at(route: [Point], distance: F64) -> Stance {
  var left = distance, heading = 0.0
  for i, leg in legs_of(route) {
    heading = leg.angle()
    if left <= leg.length() {
      return Stance { place: Vector.at(route[i]) + Vector.at_angle(heading) * left, heading }
    }

    left -= leg.length()
  }

  Stance { place: Vector.at(route[route.size - 1]), heading }
}
