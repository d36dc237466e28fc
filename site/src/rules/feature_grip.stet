// Which feature of a site a press or a key takes, and the site that dragging it asks for.
// wall_grip.stet picks among walls.
import ./geometry { Distance, Point }
import ./horizon { level_y, plan_width }
import ./layout { field_bottom, field_left, field_right, field_top }
import ./mound { Disc }
import ./shaping { Feature, features, moved, place_of, widened }
import ./site { Site, highest, hill_count, width_step }
import ./snapping { grid, snapped }

const carving_radius = 35
const knob_radius = 22

// A width's knob stands this far out, so that a finger can tell it from a small boulder.
const stalk = 65

// A boulder or a marsh that's held by its knob is resized, and doesn't move.
pub data FeatureGrip { feature: Feature, is_by_knob: Bool = false }

// What a feature covers on the plan. For a hill that's a knob on the skyline, and the first and
// last are brought in from the plan's edges.
pub fn spot_of(site: Site, feature: Feature) -> Disc {
  match feature {
    :carving(glyph) => Disc { center: place_of(site, glyph), radius: carving_radius }
    :round(kind, i) => Disc {
      center: site.rounds(kind)[i].at,
      radius: site.rounds(kind)[i].width / 2,
    }
    :hill(i) => {
      x = (i * plan_width / (hill_count - 1)).clamp(35, plan_width - 35)
      Disc { center: Point { x, y: level_y - site.heights[i] }, radius: knob_radius }
    }
  }
}

// The knob that resizes a boulder or a marsh.
pub fn knob_of(spot: Disc) -> Disc {
  Disc {
    center: Point { ..spot.center, x: spot.center.x + spot.radius + stalk },
    radius: knob_radius,
  }
}

// What's under a pointer that can reach this far. Where things overlap it's the smallest, since the
// larger can be taken somewhere else. Only the feature that's selected has a knob for its width.
pub fn feature_grip_at(
  site: Site,
  selected: Feature?,
  point: Point,
  reach: Distance,
) -> FeatureGrip? {
  var choices = features(site).map(feature => (FeatureGrip { feature }, spot_of(site, feature)))
  if selected is some(feature) and feature is :round(_, _) {
    choices.push((FeatureGrip { feature, is_by_knob: true }, knob_of(spot_of(site, feature))))
  }

  choices.retain(((_, spot)) => point.is_within(max(spot.radius, reach), spot.spine()))
  choices
    .min_by(
      ((grip, spot)) => (
        max(spot.radius, reach),
        point.squared_distance(spot.center),
        grip.feature != selected,
      )
    )
    .map(choice => choice.0)
}

// Steps through every feature, forward or back, and round again.
pub fn next_feature(site: Site, current: Feature?, is_backward: Bool) -> Feature {
  all = if is_backward { features(site).reversed() } else { features(site) }
  place = all.find_where(it => it == current) else return all[0]
  all[(place + 1) % all.size]
}

// What's held follows the pointer in whole steps. It stops at the field's edge, and a knob stops at
// the end of its range.
pub fn dragged(site: Site, grip: FeatureGrip, dx: Int, dy: Int) -> Site {
  (across, down) = (snapped(dx), snapped(dy))
  match grip.feature {
    :carving(_) => moved(site, grip.feature, across, down)
    :hill(i) => moved(site, grip.feature, 0, down.clamp(site.heights[i] - highest, site.heights[i]))
    :round(kind, i) if grip.is_by_knob => {
      width = site.rounds(kind)[i].width
      fewest = (kind.narrowest - width).floor_div(width_step)
      most = (kind.widest - width).ceil_div(width_step)
      widened(site, kind, i, (across / grid).clamp(fewest, most))
    }
    :round(_, _) => {
      Disc { center, radius } = spot_of(site, grip.feature)
      room = Int(radius).round_up(grid)
      x = (center.x + across).clamp(field_left + room, field_right - room)
      y = (center.y + down).clamp(field_top + room, field_bottom - room)
      moved(site, grip.feature, x - center.x, y - center.y)
    }
  }
}
