// Open ground, and the mound that a site makes there.
import ../rules/corridor { can_be_searched }
import ../rules/geometry { Segment }
import ../rules/horizon { Height, Horizon }
import ../rules/layout { Layout, Refusal, is_true_of }
import ../rules/mound { Carving, Disc, Glyph, Mound, Stone }
import ../rules/site {
  Flaw, Round, Site, chamber, first_site, glyphs, has_flaw, hill_count, is_sound,
}
import ../rules/wording { flaw_message }
import ./puzzle { Puzzle, horseshoe }

const slabs = horseshoe(chamber, 56, 304)

pub const open_ground = Puzzle {
  id: "open-ground",
  kind: :free,
  title: "Open Ground",
  story: "These carvings ask for nothing yet. Shape the mound, build what you like, and then send it to a friend. They'll get the mornings that you lit, and have to find the walls.",
  mound: mound_on(first_site),
  thrifty: 0,
  solution: [],
}

// Why a site and its walls can't be had together.
pub type Objection = to_site(Flaw) | to_walls(Refusal)

pub fn Objection.message(self) -> Text {
  match self {
    :to_site(flaw) => flaw_message(flaw)
    :to_walls(refusal) => refusal.message
  }
}

pub spec fn is_fair(objection: Objection, site: Site, walls: [Segment]) -> Bool {
  match objection {
    :to_site(flaw) => has_flaw(site, flaw)
    :to_walls(refusal) => is_sound(site) and is_true_of(refusal, mound_on(site), walls)
  }
}

// Every site comes through here, whether from the hand, from Undo, from storage or from a link.
pub fn layout_on(site: Site, walls: [Segment]) -> Layout fails Objection {
  claim if succeeds {
    is_sound(site) and result.mound == mound_on(site) and result.walls == walls
  }

  claim if fails why { is_fair(why, site, walls) }

  if site.flaw() is some(flaw) { fail Objection.to_site(flaw) }
  Layout(mound_on(site), walls) catch refusal { fail Objection.to_walls(refusal) }
}

// The site has to be sound.
pub fn mound_on(site: Site) -> Mound {
  // The floor, its slabs and the stone are the same on every site.
  claim result.chamber == chamber and result.stone == 2400 and can_be_searched(result)
  claim result.boulders.size == slabs.size + site.boulders.size
    and result.boulders[..slabs.size] == slabs

  // Each hill, boulder, marsh and carving is just as the site has it, and there are no others.
  claim every i, height in site.heights { result.horizon.heights[i] == height }
  claim every i, it in site.boulders {
    result.boulders[slabs.size + i]
      == Stone { spine: Segment { from: it.at, to: it.at }, radius: it.width / 2 }
  }

  claim result.marshes.size == site.marshes.size and every i, it in site.marshes {
    result.marshes[i].center == it.at and result.marshes[i].radius == it.width / 2
  }

  claim every it in result.carvings { site.carving(it.glyph) == it.at }
  claim every glyph: Glyph {
    result.carvings.count(it => it.glyph == glyph)
      == if site.carving(glyph) is none { 0 } else { 1 }
  }

  var heights: [Height; hill_count] = [0; hill_count]
  for i, height in site.heights { heights[i] = height }
  Mound {
    horizon: Horizon(heights),
    chamber,
    carvings: glyphs.filter_map(glyph => Carving { glyph, at: try site.carving(glyph), days: [] }),
    boulders: slabs + site.boulders.map(stone_of),
    marshes: site.marshes.map(it => Disc { center: it.at, radius: it.width / 2 }),
    stone: 2400,
  }
}

fn stone_of(it: Round) -> Stone {
  Stone { spine: Segment { from: it.at, to: it.at }, radius: it.width / 2 }
}
