// Marks that guide the builder: hints in chalk, and handles on the wall that's in hand.
import browser
import ../rules/geometry { Segment }
import ../rules/layout { cost }
import ../rules/mound { Stone, wall_radius }
import ../rules/wall_grip { Part }
import ../rules/wording { meters }
import ./brush { Pen, Vector, chalk, ember, fill_circle, night, stroke, stroke_circle, write }
import ./stones { begin_outline, paint_wall }

pub data WallInHand { wall: Segment, part: Part, is_refused: Bool }

pub fn paint_chalk(pen: Pen, wall: Segment) {
  begin_outline(pen, Stone { spine: wall, radius: wall_radius })
  pen.fill_style = chalk.css(opacity: 0.25)
  pen.fill()
  stroke(pen, chalk.css(), 3.0, [8.0, 9.0])
}

pub fn paint_wall_in_hand(pen: Pen, in_hand: WallInHand) {
  if in_hand.is_refused {
    pen.global_alpha = 0.75
    paint_wall(pen, in_hand.wall, ember)
    pen.global_alpha = 1
  }

  begin_outline(pen, Stone { spine: in_hand.wall, radius: wall_radius + 1 })
  stroke(
    pen,
    if in_hand.is_refused { ember.css() } else { "white" },
    if in_hand.part == :whole { 5.0 } else { 2.5 },
    [],
  )
  paint_handle(pen, Vector.at(in_hand.wall.from), in_hand.part == :start)
  paint_handle(pen, Vector.at(in_hand.wall.to), in_hand.part == :finish)
  paint_cost(pen, in_hand.wall)
}

// A handle is smaller than the wall, so that it never hides the edge that the light grazes.
fn paint_handle(pen: Pen, place: Vector, is_held: Bool) {
  fill_circle(pen, place, 10.0, if is_held { "#3aa0ff" } else { night.css() })
  stroke_circle(pen, place, 10.0, "white", 3.0)
}

// The label sits off to one side of the wall, on whichever side is further up the plan.
fn paint_cost(pen: Pen, wall: Segment) {
  along = Vector.at_angle((Vector.at(wall.to) - Vector.at(wall.from)).angle())
  aside = if along.x >= 0.0 {
    Vector { x: along.y, y: -along.x }
  } else {
    Vector { x: -along.y, y: along.x }
  }

  place = Vector.at(wall.middle()) + Vector { x: aside.x * 84.0, y: aside.y * 56.0 }
  pen.begin_path()
  pen.round_rect(place.x - 52.0, place.y - 23.0, 104, 46, 23)
  pen.fill_style = night.css(opacity: 0.75)
  pen.fill()
  write(pen, meters(cost(wall)), place + Vector { x: 0.0, y: 10.0 }, 30.0, chalk.css())
}
