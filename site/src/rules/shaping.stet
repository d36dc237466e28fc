// How a hand changes a site. These only propose sites, and the session decides whether they may be.
import ./geometry { Point }
import ./mound { Glyph }
import ./site {
  Obstacle, Round, Site, carving_reach, chamber, first_site, glyphs, hill_count, width_step,
}

// Something that can be picked up. A boulder or a marsh is known by its place in its list.
pub type Feature = carving(Glyph) | round(Obstacle, Size) | hill(Size)

// The rule of shaping: a change touches only the feature that it names.
spec fn keeps_all_but(feature: Feature, before: Site, after: Site) -> Bool {
  (every glyph: Glyph {
    feature == :carving(glyph) or after.carving(glyph) == before.carving(glyph)
  })
    and (every i in 0..hill_count { feature == :hill(i) or after.heights[i] == before.heights[i] })
    and every kind: Obstacle {
      after.rounds(kind).size == before.rounds(kind).size and every i, it in before.rounds(kind) {
        feature == :round(kind, i) or after.rounds(kind)[i] == it
      }
    }
}

spec fn is_shifted(before: Point, dx: Int, dy: Int, after: Point) -> Bool {
  after.x == before.x + dx and after.y == before.y + dy
}

// A hill only goes up and down.
pub fn moved(site: Site, feature: Feature, dx: Int, dy: Int) -> Site {
  claim keeps_all_but(feature, site, result)
  claim match feature {
    :carving(glyph) => site.carving(glyph) is some(before)
      and result.carving(glyph) is some(after)
      and is_shifted(before, dx, dy, after)
    :round(kind, i) => result.rounds(kind)[i].width == site.rounds(kind)[i].width
      and is_shifted(site.rounds(kind)[i].at, dx, dy, result.rounds(kind)[i].at)
    :hill(i) => result.heights[i] == site.heights[i] - dy
  }

  match feature {
    :carving(glyph) => with_carving(site, glyph, shifted(place_of(site, glyph), dx, dy))
    :round(kind, i) => {
      round = site.rounds(kind)[i]
      with_round(site, kind, i, Round { ..round, at: shifted(round.at, dx, dy) })
    }
    :hill(i) => {
      var next = site
      next.heights[i] -= dy
      next
    }
  }
}

// Makes a boulder or a marsh wider by this many steps. If it's between two, the first step is
// short.
pub fn widened(site: Site, kind: Obstacle, place: Size, steps: Int) -> Site {
  spec before = site.rounds(kind)[place]
  spec after = result.rounds(kind)[place]
  claim keeps_all_but(:round(kind, place), site, result) and after.at == before.at
  claim if steps == 0 { after == before } else { after.width % 10 == 0 }
  claim (after.width - before.width - 10 * steps).abs() < 10

  round = site.rounds(kind)[place]
  if steps == 0 { return site }
  start = if steps > 0 {
    round.width.floor_div(width_step)
  } else {
    round.width.ceil_div(width_step)
  }

  with_round(site, kind, place, Round { ..round, width: (start + steps) * width_step })
}

// A hill can't be removed.
pub fn without(site: Site, feature: Feature) -> Site {
  claim match feature {
    :carving(glyph) => keeps_all_but(feature, site, result) and result.carving(glyph) is none
    :round(:boulder, i) => result == Site { ..site, boulders: result.boulders }
      and result.boulders == site.boulders.without(i)
    :round(:marsh, i) => result == Site { ..site, marshes: result.marshes }
      and result.marshes == site.marshes.without(i)
    :hill(_) => result == site
  }

  var next = site
  match feature {
    :carving(glyph) => return with_carving(site, glyph, none)
    :round(:boulder, i) => _ = next.boulders.remove(i)
    :round(:marsh, i) => _ = next.marshes.remove(i)
    :hill(_) => {}
  }

  next
}

pub fn with_another(site: Site, kind: Obstacle, round: Round) -> Site {
  claim result.rounds(kind) == site.rounds(kind) + [round]
  claim result
    == if kind == :boulder {
      Site { ..site, boulders: result.boulders }
    } else {
      Site { ..site, marshes: result.marshes }
    }

  var next = site
  if kind == :boulder { next.boulders.push(round) } else { next.marshes.push(round) }
  next
}

// The carving goes as near as it can to where it began. Two others can't fill the floor.
pub fn with_carving_back(site: Site, glyph: Glyph) -> Site {
  claim keeps_all_but(:carving(glyph), site, result) and result.carving(glyph) is not none

  reach = carving_reach / 10 * 10
  var places = List<Point>()
  for dy in -reach..=reach by 10 {
    for dx in -reach..=reach by 10 { places.push(shifted(chamber.center, dx, dy)) }
  }

  places.sort_by(place => place.squared_distance(place_of(first_site, glyph)))
  free = places.first_where(place => with_carving(site, glyph, place).flaw() is none)
  with_carving(site, glyph, free else panic("there's always room for a third carving"))
}

pub fn features(site: Site) -> List<Feature> {
  var found = List<Feature>()
  for glyph in glyphs {
    if site.carving(glyph) is not none { found.push(:carving(glyph)) }
  }

  for kind in Obstacle.all {
    for i in 0..site.rounds(kind).size { found.push(:round(kind, i)) }
  }

  for i in 0..hill_count { found.push(:hill(i)) }
  found
}

pub fn place_of(site: Site, glyph: Glyph) -> Point {
  site.carving(glyph) else panic("only a carving that's there can be picked up")
}

fn shifted(point: Point, dx: Int, dy: Int) -> Point { Point { x: point.x + dx, y: point.y + dy } }

fn with_carving(site: Site, glyph: Glyph, place: Point?) -> Site {
  match glyph {
    :spiral => Site { ..site, spiral: place }
    :waves => Site { ..site, waves: place }
    :sun => Site { ..site, sun: place }
  }
}

fn with_round(site: Site, kind: Obstacle, place: Size, round: Round) -> Site {
  var next = site
  if kind == :boulder { next.boulders[place] = round } else { next.marshes[place] = round }
  next
}
