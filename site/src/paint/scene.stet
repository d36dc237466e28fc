// Paints the whole plan, from the back to the front.
import browser
import ../rules/geometry { Segment }
import ../rules/horizon { plan_width }
import ../rules/layout { Layout }
import ../rules/light { Calendar }
import ../rules/mound { Glyph }
import ../rules/year { day_after }
import ./brush { Pen }
import ./glyphs { paint_carving }
import ./ground { paint_ground }
import ./season { season_at }
import ./sightlines { paint_sightlines, paint_sunrise_marks }
import ./site_marks { SiteInHand, paint_site_in_hand }
import ./sky { paint_hills, paint_sky, sun_at }
import ./stones { paint_boulder, paint_wall, sandstone }
import ./sunlight { paint_beam, paint_shadows }
import ./visitor { paint_footprints, paint_visitor }
import ./wall_marks { WallInHand, paint_wall_in_hand, paint_chalk }

pub data Scene {
  layout: Layout,
  calendar: Calendar,
  // In days since Midwinter. It's between two days while the sun is on the move.
  time: F64,
  wall_in_hand: WallInHand?,
  // This is none unless the mound is being shaped.
  site_in_hand: SiteInHand?,
  // The carvings whose sightlines are left out.
  muted: List<Glyph>,
  chalk: List<Segment>,
  walked: F64,
}

pub fn paint(pen: Pen, scene: Scene) {
  scale = F64(pen.canvas.width) / F64(plan_width)
  pen.set_transform(scale, 0, 0, scale, 0, 0)
  pen.line_cap = :round
  pen.line_join = :round

  mound = scene.layout.mound
  season = season_at(scene.time)
  sun = sun_at(mound.horizon, scene.time)
  stones = mound.stones_with(scene.layout.walls)
  paint_sky(pen, sun, season)
  paint_ground(pen, mound, season)
  paint_hills(pen, mound.horizon, sun, season)
  paint_shadows(pen, sun, stones)
  paint_footprints(pen, scene.layout.route)
  paint_beam(pen, sun, mound.chamber, stones)

  sighted = scene.calendar.tracks.filter(track => not scene.muted.has(track.carving.glyph))
  for track in sighted { paint_sightlines(pen, mound.horizon, track) }
  paint_sunrise_marks(pen, mound.horizon, sighted)

  for wall in scene.layout.walls { paint_wall(pen, wall, sandstone) }
  for boulder in mound.boulders { paint_boulder(pen, boulder, sun) }
  paint_visitor(pen, scene.layout.route, scene.walked)

  day = day_after(0, count: scene.time.round().to_int_clamped())
  for track in scene.calendar.tracks {
    paint_carving(pen, track.carving, track.mornings[day].is_lit)
  }

  for mark in scene.chalk { paint_chalk(pen, mark) }
  if scene.wall_in_hand is some(wall) { paint_wall_in_hand(pen, wall) }
  if scene.site_in_hand is some(site) { paint_site_in_hand(pen, site) }
}
