// Boulders and walls. Each is painted to the very outline that stops the light.
import browser
import math { pi, tau }
import random
import ../rules/geometry { Segment }
import ../rules/mound { Stone, wall_radius }
import ./brush { Color, Pen, Vector, fill_polygon, gold, night, rgb, stroke, stroke_through }

const granite = rgb(112.0, 116.0, 132.0)
pub const sandstone = rgb(214.0, 196.0, 164.0)

pub fn paint_boulder(pen: Pen, stone: Stone, sun: Vector) {
  var dice = random.new(stone.spine.from.x * 31 + stone.spine.from.y)
  color = granite * (0.88 + 0.2 * dice.float())
  begin_outline(pen, stone)
  pen.fill_style = color.mixed(night, 0.45).css()
  pen.fill()
  pen.save()
  pen.clip()
  paint_facets(pen, stone, color, sun, edit dice)
  pen.restore()
  begin_outline(pen, stone)
  stroke(pen, night.css(opacity: 0.7), 2.5, [])
}

// A flat top, and sloping sides that are brighter the more they face the sun.
fn paint_facets(pen: Pen, stone: Stone, color: Color, sun: Vector, edit dice: random.Rng) {
  (from, to) = (Vector.at(stone.spine.from), Vector.at(stone.spine.to))
  radius = F64(stone.radius)
  var angles = List<F64>(), top = List<Vector>(), foot = List<Vector>()
  for i in 0..8 {
    angle = (to - from).angle() - pi / 2.0 + tau * (F64(i) + 0.2 + 0.6 * dice.float()) / 8.0
    end = if i < 4 { to } else { from }
    angles.push(angle)
    top.push(end + Vector.at_angle(angle) * radius * (0.45 + 0.25 * dice.float()))
    foot.push(end + Vector.at_angle(angle) * radius * 1.8)
  }

  for i in 0..8 {
    next = (i + 1) % 8
    facing = (Vector.at_angle(angles[i]) + Vector.at_angle(angles[next])).angle()
    sunniness = (facing - (sun - from).angle()).cos()
    shade = if sunniness > 0.0 {
      color.mixed(gold, 0.55 * sunniness)
    } else {
      color.mixed(night, -0.55 * sunniness)
    }

    fill_polygon(pen, [top[i], foot[i], foot[next], top[next]], shade.css())
  }

  fill_polygon(pen, top, (color * 1.08).css())
}

// Dry-stone work: two rows of blocks, with their joints staggered.
pub fn paint_wall(pen: Pen, wall: Segment, color: Color) {
  (from, to) = (Vector.at(wall.from), Vector.at(wall.to))
  (radius, length) = (F64(wall_radius), (to - from).length())
  outline = Stone { spine: wall, radius: wall_radius }
  begin_outline(pen, outline)
  pen.fill_style = color.mixed(night, 0.6).css()
  pen.fill()
  pen.save()
  pen.clip()
  pen.translate(from.x, from.y)
  pen.rotate((to - from).angle())
  for row in 0..2 {
    var dice = random.new(row), start = -radius
    while start < length + radius {
      size = 20.0 + 22.0 * dice.float()
      pen.begin_path()
      pen.round_rect(start + 1.0, F64(row - 1) * radius + 1.0, size - 2.0, radius - 2.0, 4)
      pen.fill_style = (color * (0.8 + 0.26 * dice.float())).css()
      pen.fill()
      start += size
    }
  }

  pen.restore()
  begin_outline(pen, outline)
  stroke(pen, night.css(opacity: 0.75), 2.5, [])
}

pub fn begin_outline(pen: Pen, stone: Stone) {
  (from, to) = (Vector.at(stone.spine.from), Vector.at(stone.spine.to))
  angle = (to - from).angle()
  pen.begin_path()
  pen.arc(to.x, to.y, stone.radius, angle - pi / 2.0, angle + pi / 2.0)
  pen.arc(from.x, from.y, stone.radius, angle + pi / 2.0, angle + 1.5 * pi)
  pen.close_path()
}
