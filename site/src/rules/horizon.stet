// The hills along the top of the plan, and where the sun comes over them. East is up, so the winter
// sun rises on the right.
import math { tau }
import ./geometry { Point }
import ./year { Day, days_from_midwinter, year_length }

pub const plan_width = 1800
pub const plan_height = 1500

// Where the skyline would be if there were no hills.
pub const level_y = 340

// Over level ground, the sunrise would swing this far to each side of its place at the equinoxes.
const swing = 720.0
const equinox_x = 860.0

// The sun climbs at a slant, going this far to the right for each centimeter that it gains.
pub const slant = 0.5

pub type Height = Int where 0 <= it <= 220

pub type Horizon {
  // The skyline passes through these heights, which are evenly spaced from left to right.
  pub readonly heights: [Height; 13],
  sunrises: [Point; year_length],
}

pub fn Horizon.new(heights: [Height; 13]) -> Horizon {
  var horizon = Horizon { heights, sunrises: [Point { x: 0, y: 0 }; year_length] }
  for day in 0..year_length { horizon.sunrises[day] = horizon.first_gleam(day) }
  horizon
}

pub fn Horizon.sunrise(self, day: Day) -> Point { @sunrises[day] }

// A Catmull-Rom curve, which goes smoothly through each of the heights.
pub fn Horizon.height_at(self, x: F64) -> F64 {
  last = @heights.size - 1
  place = (x / F64(plan_width)).clamp(0.0, 1.0) * F64(last)
  left = place.floor().to_int_clamped(0, last - 1)
  t = place - F64(left)
  (a, b) = (F64(@heights[max(left - 1, 0)]), F64(@heights[left]))
  (c, d) = (F64(@heights[left + 1]), F64(@heights[min(left + 2, last)]))
  bend = 2.0 * a - 5.0 * b + 4.0 * c - d + t * (3.0 * (b - c) + d - a)
  max(b + 0.5 * t * (c - a + t * bend), 0.0)
}

// Follows the sun up from behind the hills until it's level with the skyline. So a hill moves the
// sunrise to the right, and the year's sunrises spread out on its left slope and bunch on its
// right.
fn Horizon.first_gleam(self, day: Day) -> Point {
  start = equinox_x + swing * (tau * F64(days_from_midwinter(day)) / F64(year_length)).cos()
  var height = 0
  while F64(height) < @height_at(start + slant * F64(height)) { height += 1 }
  x = (start + slant * F64(height)).round().to_int_clamped(0, plan_width)
  Point { x, y: level_y - height }
}

// The day whose sunrise is nearest to `x`. Of two twins, it's the one in the same half of the year
// as `current`.
pub fn Horizon.day_nearest(self, x: Int, current: Day) -> Day {
  var nearest: Day = 0
  for day in 1..=year_length / 2 {
    if (@sunrise(day).x - x).abs() < (@sunrise(nearest).x - x).abs() { nearest = day }
  }

  if current > year_length / 2 { year.twin(nearest) } else { nearest }
}
