import ../rules/light { survey }
import ../rules/samples { round }
import ./puzzle { at, boulder, wall }

const the_wall = wall(600, 900, 800, 900)

fn counts(site: Site, walls: [Segment]) -> List<Int> {
  layout = layout_on(site, walls)
  survey(layout.mound, walls).tracks.map(track => track.mornings.count(it => it.is_lit))
}

test "the first site is open ground as it has always been" {
  mound = open_ground.mound
  expect mound.horizon == Horizon([120, 70, 40, 85, 150, 175, 110, 70, 115, 140, 80, 35, 85])
  expect mound.carvings.map(it => (it.glyph, it.at))
    == [(Glyph.spiral, at(780, 1310)), (Glyph.waves, at(900, 1360)), (Glyph.sun, at(1020, 1310))]
  expect mound.boulders
    == slabs + [boulder(310, 1150, 64), boulder(1500, 1090, 52), boulder(1420, 1190, 32)]
  expect counts(first_site, []) == [33, 32, 31] and counts(first_site, [the_wall]) == [25, 22, 16]
}

test "the light follows the carvings, the boulders and the hills" {
  var lone = Site { ..first_site, spiral: at(900, 1300), waves: none, sun: none }
  expect counts(lone, []) == [48]
  lone.boulders.push(round(900, 800, 120))
  expect counts(lone, []) == [42] and counts(lone, [the_wall]) == [25]

  var hilly = first_site
  hilly.heights[3] = 220
  expect counts(hilly, [the_wall]) == [25, 22, 20]
}

test "a boulder may overlap a wall, but a marsh can't touch one" {
  expect layout_on(Site { ..first_site, boulders: [round(700, 900, 200)] }, [the_wall]) succeeds
  expect counts(Site { ..first_site, marshes: [round(700, 780, 200)] }, [the_wall]) == [25, 22, 16]
  expect layout_on(Site { ..first_site, marshes: [round(700, 785, 200)] }, [
    the_wall,
  ]) fails :to_walls(:in_marsh)
}

test "boulders can't close the way in, alone or with a wall" {
  var site = first_site
  site.boulders.extend([round(900, 870, 200), round(735, 965, 100)])
  expect counts(site, []) == [15, 14, 8]
  expect layout_on(site, [wall(1010, 930, 1100, 1020)]) fails :to_walls(:no_way_in)
  site.boulders.push(round(1065, 965, 100))
  expect layout_on(site, []) fails :to_walls(:no_way_in)
}

test "no site makes the check panic" (site: Site) {
  _ = layout_on(site, []) catch _ { return }
}
