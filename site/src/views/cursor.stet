// The cursor shows what a press on the plan would do. plan.css gives each its shape.
import ../paint/sky { foothills_y }
import ../rules/geometry { Distance, Point }
import ../state/hand

pub type Cursor = draw | grab | sun | raise | widen | idle

// What can be picked up comes before the sky, where the knobs of the hills are.
pub fn cursor_at(place: Point, reach: Distance) -> Cursor {
  match hand.target_at(place, reach) {
    some(:wall(_)) => :grab
    some(:feature(grip)) if grip.is_by_knob => :widen
    some(:feature(grip)) => if grip.feature is :hill(_) { :raise } else { :grab }
    _ if F64(place.y) < foothills_y => :sun
    some(:ground) => :draw
    none => :idle
  }
}
