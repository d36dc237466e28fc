// Gathers what's to be painted on the plan.
import ../paint/scene { Scene }
import ../paint/site_marks { SiteInHand }
import ../paint/wall_marks { WallInHand }
import ./clock
import ./hand
import ./overlay

pub live scene = Scene {
  layout: hand.shown,
  calendar: hand.calendar,
  time: clock.time,
  wall_in_hand: wall_in_hand(),
  site_in_hand: site_in_hand(),
  muted: overlay.muted,
  chalk: overlay.chalk,
  walked: overlay.walked,
}

fn wall_in_hand() -> WallInHand? {
  grip = try (hand.new_end else hand.selected_wall)
  WallInHand {
    wall: try hand.walls.get(grip.wall),
    part: grip.part,
    is_refused: hand.is_draft_refused,
  }
}

fn site_in_hand() -> SiteInHand? {
  if not hand.is_shaping { return none }
  SiteInHand { site: hand.site, selected: hand.selected_feature, is_refused: hand.is_draft_refused }
}
