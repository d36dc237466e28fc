// While the mound is being shaped, everything that can be picked up is ringed in blue.
import browser
import ../rules/feature_grip { knob_of, spot_of }
import ../rules/horizon { level_y }
import ../rules/layout { field_bottom, field_left, field_right, field_top }
import ../rules/mound { Disc }
import ../rules/shaping { Feature, features }
import ../rules/site { Site, carving_reach, chamber, highest }
import ./brush {
  Pen, Vector, begin_circle, ember, fill_circle, legibility, night, rgb, stroke, stroke_circle,
  stroke_through,
}

const blue = rgb(127.0, 212.0, 255.0)

// `site` has what's in hand where the hand has it, even if it can't stay there.
pub data SiteInHand { site: Site, selected: Feature?, is_refused: Bool }

pub fn paint_site_in_hand(pen: Pen, in_hand: SiteInHand) {
  paint_bounds(pen, in_hand.selected)
  for feature in features(in_hand.site) {
    if feature != in_hand.selected {
      paint_feature(pen, feature, spot_of(in_hand.site, feature), blue.css())
    }
  }

  feature = in_hand.selected else return
  spot = spot_of(in_hand.site, feature)
  color = if in_hand.is_refused { ember.css() } else { "white" }
  if in_hand.is_refused {
    fill_circle(pen, Vector.at(spot.center), F64(spot.radius), ember.css(opacity: 0.6))
  }

  paint_feature(pen, feature, spot, color)
  if feature is :round(_, _) {
    knob = Vector.at(knob_of(spot).center)
    rim = Vector.at(spot.center) + Vector { x: F64(spot.radius), y: 0.0 }
    stroke_through(pen, [rim, knob], color, 3.0 * legibility(pen))
    paint_knob(pen, knob, Vector { x: 1.0, y: 0.0 }, color)
  }
}

// The ground that the feature in hand has to keep to.
fn paint_bounds(pen: Pen, selected: Feature?) {
  pen.begin_path()
  if selected is some(:carving(_)) {
    begin_circle(pen, Vector.at(chamber.center), F64(carving_reach))
  } else {
    pen.rect(field_left, field_top, field_right - field_left, field_bottom - field_top)
  }

  stroke(pen, blue.css(opacity: 0.6), 2.0 * legibility(pen), [10.0, 14.0])
}

fn paint_feature(pen: Pen, feature: Feature, spot: Disc, color: Str) {
  (center, size) = (Vector.at(spot.center), legibility(pen))
  if feature is :hill(_) {
    track = [level_y, level_y - highest].map(y => Vector { x: center.x, y: F64(y) })
    stroke_through(pen, track, blue.css(opacity: 0.35), 2.0 * size)
    return paint_knob(pen, center, Vector { x: 0.0, y: 1.0 }, color)
  }

  stroke_circle(pen, center, F64(spot.radius), night.css(opacity: 0.6), 9.0 * size)
  stroke_circle(pen, center, F64(spot.radius), color, 5.0 * size)
}

// Its two arrowheads show which way it slides.
fn paint_knob(pen: Pen, center: Vector, along: Vector, color: Str) {
  size = legibility(pen)
  fill_circle(pen, center, 19.0 * size, night.css(opacity: 0.85))
  stroke_circle(pen, center, 19.0 * size, color, 4.0 * size)
  aside = Vector { x: along.y, y: along.x } * 6.0 * size
  for sign in [-1.0, 1.0] {
    (base, tip) = (center + along * (4.0 * sign * size), center + along * (11.0 * sign * size))
    stroke_through(pen, [base - aside, tip, base + aside], color, 2.5 * size)
  }
}
