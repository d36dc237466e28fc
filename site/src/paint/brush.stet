// What all the painting shares: places, colors and a few shapes. Lengths are the plan's
// centimeters.
import browser
import math { tau }
import ../rules/geometry { Point }

pub type Pen = CanvasRenderingContext2D

pub data Vector { x: F64, y: F64 }
pub Vector is vector

pub fn Vector.at(point: Point) -> Vector { Vector { x: F64(point.x), y: F64(point.y) } }
pub fn Vector.at_angle(angle: F64) -> Vector { Vector { x: angle.cos(), y: angle.sin() } }
pub fn Vector.length(self) -> F64 { @x.hypot(@y) }
pub fn Vector.angle(self) -> F64 { @y.atan2(@x) }
pub fn Vector.cross(self, other: Vector) -> F64 { @x * other.y - @y * other.x }

pub fn Vector.nearest_point(self) -> Point {
  Point { x: @x.round().to_int_clamped(-4000, 4000), y: @y.round().to_int_clamped(-4000, 4000) }
}

pub data Color { red: F64, green: F64, blue: F64 }
pub Color is vector

pub fn rgb(red: F64, green: F64, blue: F64) -> Color { Color { red, green, blue } }

pub fn Color.mixed(self, other: Color, share: F64) -> Color { self + (other - self) * share }

pub fn Color.css(self, opacity: F64 = 1.0) -> Text {
  "rgb({@red.round()} {@green.round()} {@blue.round()} / {opacity})"
}

pub const gold = rgb(255.0, 205.0, 105.0)
pub const ember = rgb(255.0, 106.0, 92.0)
pub const chalk = rgb(240.0, 236.0, 224.0)
pub const night = rgb(13.0, 16.0, 36.0)

// Adds lines through these places to the pen's path.
pub fn trace_through(pen: Pen, places: [Vector]) {
  for i, place in places {
    if i == 0 { pen.move_to(place.x, place.y) } else { pen.line_to(place.x, place.y) }
  }
}

pub fn stroke_through(pen: Pen, places: [Vector], color: Str, width: F64, dashes: [F64] = []) {
  pen.begin_path()
  trace_through(pen, places)
  stroke(pen, color, width, dashes)
}

pub fn stroke_circle(
  pen: Pen,
  center: Vector,
  radius: F64,
  color: Str,
  width: F64,
  dashes: [F64] = [],
) {
  begin_circle(pen, center, radius)
  stroke(pen, color, width, dashes)
}

pub fn stroke(pen: Pen, color: Str, width: F64, dashes: [F64]) {
  pen.stroke_style = color
  pen.line_width = width
  pen.set_line_dash(dashes)
  pen.stroke()
}

pub fn fill_polygon(pen: Pen, corners: [Vector], color: Str) {
  pen.begin_path()
  trace_through(pen, corners)
  pen.fill_style = color
  pen.fill()
}

pub fn begin_circle(pen: Pen, center: Vector, radius: F64) {
  pen.begin_path()
  pen.arc(center.x, center.y, radius, 0, tau)
}

pub fn fill_circle(pen: Pen, center: Vector, radius: F64, color: Str) {
  begin_circle(pen, center, radius)
  pen.fill_style = color
  pen.fill()
}

// A patch of color that fades to nothing at its edge.
pub fn glow(pen: Pen, center: Vector, radius: F64, color: Color, opacity: F64) {
  fade = pen.create_radial_gradient(center.x, center.y, 0, center.x, center.y, radius)
  fade.add_color_stop(0, color.css(opacity: opacity))
  fade.add_color_stop(0.4, color.css(opacity: opacity * 0.35))
  fade.add_color_stop(1, color.css(opacity: 0.0))
  begin_circle(pen, center, radius)
  pen.fill_style = fade
  pen.fill()
}

// How much to enlarge words and fine lines, so that they can still be made out on a phone.
pub fn legibility(pen: Pen) -> F64 {
  (620.0 / F64(max(pen.canvas.client_width, 1))).clamp(1.0, 1.8)
}

pub fn write(pen: Pen, text: Str, place: Vector, size: F64, color: Str) {
  pen.font = "italic {size}px 'Iowan Old Style', Palatino, Georgia, serif"
  pen.text_align = :center
  pen.fill_style = color
  pen.fill_text(text, place.x, place.y)
}
