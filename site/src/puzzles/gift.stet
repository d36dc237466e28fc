// The puzzles that people make for each other on open ground. A link holds only the maker's site
// and walls. The carvings ask for whatever those light, so every such puzzle has an answer.
import ../rules/geometry { Coordinate, Distance, Segment }
import ../rules/layout { Layout, Refusal, cost, is_inside_field, is_true_of }
import ../rules/light { is_lit, sees_sunrise, solves, survey }
import ../rules/mound { Carving, Mound }
import ../rules/site { Site, first_site, is_sound }
import ../rules/year { Day, year_length }
import ./ground { layout_on, mound_on }
import ./puzzle { Puzzle, wall }
import ./site_code { read_site, site_code, site_lacks_z, site_reads_back }

part proofs/gift

pub const id_prefix = "gift-"

// The same mound, with each carving asking for just the mornings that these walls give it.
pub fn asking_for_light(mound: Mound, walls: [Segment]) -> Mound {
  claim is_same_place(result, mound) and result.stone == mound.stone
  claim solves(result, walls)

  var carvings = List<Carving>()
  for carving in mound.carvings {
    carvings.push(Carving { ..carving, days: lit_days(mound, walls, carving) })
  }

  Mound { ..mound, carvings }
}

// The same hills, floor, boulders and marshes, with every carving where it was.
spec fn is_same_place(a: Mound, b: Mound) -> Bool {
  a.horizon == b.horizon
    and a.chamber == b.chamber
    and a.boulders == b.boulders
    and a.marshes == b.marshes
    and a.carvings.size == b.carvings.size
    and every i, carving in a.carvings {
      carving.glyph == b.carvings[i].glyph and carving.at == b.carvings[i].at
    }
}

spec fn shades_a_morning(mound: Mound, walls: [Segment]) -> Bool {
  any carving in mound.carvings {
    any day in 0..year_length {
      sees_sunrise(mound, [], carving, day) and not sees_sunrise(mound, walls, carving, day)
    }
  }
}

fn lit_days(mound: Mound, walls: [Segment], carving: Carving) -> List<Day> {
  claim every day in 0..year_length { result.has(day) == sees_sunrise(mound, walls, carving, day) }

  var days = List<Day>()
  for day in 0..year_length {
    if is_lit(mound, walls, carving, day) { days.push(day) }
  }

  days
}

// `layout` is on the mound that `site` makes.
pub fn gift_of(site: Site, layout: Layout) -> Puzzle? {
  spec walls = layout.walls

  // There's a puzzle whenever there's something to solve.
  claim (result is not none) == shades_a_morning(layout.mound, walls)

  // It's set where the maker built. Their walls solve it, and an empty field doesn't.
  claim if result is some(gift) {
    is_same_place(gift.mound, layout.mound)
      and gift.solution == walls
      and solves(gift.mound, walls)
      and not solves(gift.mound, [])
  }

  // There's stone enough for their walls, which may stand on the puzzle's own mound.
  claim if result is some(gift) { walls.sum(cost) <= gift.mound.stone }
  claim if result is some(gift) {
    every why: Refusal { not is_true_of(why, gift.mound, walls) }
  }

  // Its walls and star are filed under its own site and walls, which `link_carries_design` reads
  // back.
  claim if result is some(gift) {
    gift.id.strip_prefix(id_prefix) == some(name_of(site, walls))
  }

  // It keeps a score, and its star is for using no more stone than they did.
  claim if result is some(gift) {
    gift.kind == :gift and every stone: Int {
      (gift.standing(stone) == :starred) == (stone <= walls.sum(cost))
    }
  }

  mound = asking_for_light(layout.mound, layout.walls)
  if survey(mound, []).is_solved { return none }
  used = layout.stone_used()
  Puzzle {
    id: "{id_prefix}{name_of(site, layout.walls)}",
    kind: :gift,
    title: "A Friend's Passage",
    story: "Someone built a passage here, and left only its calendar. Find walls that light the same mornings. They needn't be the same walls.",
    mound: Mound { ..mound, stone: (used + used / 4).round_up(10) },
    thrifty: used,
    solution: layout.walls,
  }
}

// A link's code runs from "a" to "z", so one that's cut short has a beginning and no end. A shaped
// site follows the walls, after an "h". Early links hold the bare list of walls.
pub fn code_of(site: Site, walls: [Segment]) -> Text { "a{body_of(site, walls)}z" }

fn body_of(site: Site, walls: [Segment]) -> Text {
  if site == first_site { list_of(walls) } else { "{list_of(walls)}h{site_code(site)}" }
}

// Puzzles on the first site keep the ids that their early links gave them.
fn name_of(site: Site, walls: [Segment]) -> Text {
  if site == first_site { list_of(walls) } else { code_of(site, walls) }
}

fn list_of(walls: [Segment]) -> Text { walls.map(wall_code).join("_") }

fn wall_code(it: Segment) -> Text { "{it.from.x}-{it.from.y}-{it.to.x}-{it.to.y}" }

// This is none if the code is damaged, or its site or its walls break a rule.
pub fn read_gift(code: Str) -> Puzzle? {
  // Whatever a link holds, its puzzle is on its own site, which keeps to the limits, and the link's
  // own walls solve it.
  claim if result is some(gift) {
    read_code(code) is some((site, walls))
      and walls == gift.solution
      and is_sound(site)
      and is_same_place(gift.mound, mound_on(site))
      and solves(gift.mound, walls)
  }

  // A good link is never turned away.
  claim if read_code(code) is some((site, walls)) {
    if layout_on(site, walls) returns layout { result == gift_of(site, layout) }
  }

  (site, walls) = try read_code(code)
  gift_of(site, layout_on(site, walls) catch _ { return none })
}

pub fn gift_with_id(id: Text?) -> Puzzle? { read_gift(try id?.strip_prefix(id_prefix)) }

// A link carries its site and its walls unchanged, and so does an id, which on the first site is an
// early link. So no two puzzles share a code, or an id.
pub proof fn link_carries_design(site: Site, walls: [Segment]) {
  require is_sound(site), walls.size > 0, every it in walls { is_inside_field(it) }
  claim read_code(code_of(site, walls)) == some((site, walls))
  claim read_code(name_of(site, walls)) == some((site, walls))

  prove every it in walls {
    read_wall(wall_code(it)) == some(it) and not wall_code(it).has('_')
  } by {
    wall_reads_back(it)
  }

  prove read_walls(list_of(walls)) == some(walls)

  // An early link can't be taken for a new one.
  list_lacks(walls, 'a')

  // The first "h" is the one between the walls and the site.
  list_lacks(walls, 'h')
  site_reads_back(site)
  cut_join(list_of(walls).bytes, 'h', site_code(site).bytes)
  prove code_of(site, walls).strip_prefix("a") is some(begun)
    and begun.strip_suffix("z") is some(body)
    and body == body_of(site, walls)
    and body.cut('h').0 == list_of(walls)
    and if site == first_site {
      body.cut('h').1 is none
    } else {
      body.cut('h').1 == some(site_code(site))
    }
}

// Whoever follows a link gets the very puzzle that its maker's site and walls make. Without walls
// there's no puzzle to share.
pub proof fn friend_gets_the_makers_puzzle(site: Site, walls: [Segment]) {
  claim if layout_on(site, walls) returns layout {
    if read_gift(code_of(site, walls)) returns received {
      walls.is_empty() or received == gift_of(site, layout)
    }
  }

  if layout_on(site, walls) succeeds and walls.size > 0 { link_carries_design(site, walls) }
}

// A link that's cut short opens no puzzle, wherever the cut falls.
pub proof fn cut_link_is_refused(site: Site, walls: [Segment], cut: Str) {
  require cut.bytes.is_prefix_of(code_of(site, walls).bytes), cut != code_of(site, walls)
  claim read_gift(cut) is none

  list_lacks(walls, 'z')
  site_lacks_z(site)
  prove not body_of(site, walls).bytes.has('z')
  cut_has_no_end(body_of(site, walls), cut)
}

fn read_code(code: Str) -> (Site, List<Segment>)? {
  begun = code.strip_prefix("a") else return (first_site, try read_walls(code))
  (list, shape) = (try begun.strip_suffix("z")).cut('h')
  (if shape is some(text) { try read_site(text) } else { first_site }, try read_walls(list))
}

fn read_walls(code: Str) -> List<Segment>? {
  spec pieces = code.parts('_')
  claim (result is not none) == every piece in pieces { read_wall(piece) is not none }
  claim if result is some(found) {
    found.size == pieces.size and every i, piece in pieces { read_wall(piece) == some(found[i]) }
  }

  var walls = List<Segment>()
  for piece in code.split('_') { walls.push(try read_wall(piece)) }
  walls
}

fn read_wall(text: Str) -> Segment? {
  (x1, some(after_x1)) = text.cut('-') else return none
  (y1, some(after_y1)) = after_x1.cut('-') else return none
  (x2, some(y2)) = after_y1.cut('-') else return none
  wall(try read_number(x1), try read_number(y1), try read_number(x2), try read_number(y2))
}

fn read_number(digits: Str) -> Coordinate? { Coordinate.of(try digits.to_int()) }
