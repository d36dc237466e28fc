// What a click and a drag are, on walls and on a site alike, and what letting go asks for.
import ./feature_grip { FeatureGrip, dragged }
import ./geometry { Distance, Point }
import ./site { Site }
import ./sketch { Change }
import ./snapping { snapped }
import ./wall_grip { WallGrip }

// What a press has taken. A drag from bare ground draws a new wall.
pub type Target = ground | wall(WallGrip) | feature(FeatureGrip)

// A change to the walls or to the site, which may yet be refused.
pub type Request = build(Change) | shape(Site)

// A press is a click until the pointer has gone further than `slack`. From then on it's a drag,
// even if it comes back, and `moved_to` is where it has got to.
pub type Drag { target: Target, pressed_at: Point, slack: Distance, moved_to: Point? = none }

pub fn Drag.new(target: Target, point: Point, reach: Distance) -> Drag {
  Drag { target, pressed_at: point, slack: reach / 3 }
}

pub fn Drag.move_to(edit self, point: Point) {
  is_click = @moved_to is none and point.squared_distance(@pressed_at) <= @slack * @slack
  if not is_click { @moved_to = point }
}

// A click asks for nothing.
pub fn Drag.request(self, site: Site) -> Request? {
  point = try @moved_to
  (dx, dy) = (point.x - @pressed_at.x, point.y - @pressed_at.y)
  match @target {
    :ground => :build(:draw(@pressed_at, point))
    :wall(grip) => :build(:pull(grip, snapped(dx), snapped(dy)))
    :feature(grip) => :shape(dragged(site, grip, dx, dy))
  }
}
