// The part of open ground that a maker can shape, and its limits. A Site may come from a link or
// from storage, so it can hold anything, and has to be checked before a mound is made of it.
import json { Json }
import ./geometry { Point }
import ./layout { field_bottom, field_left, field_right, field_top }
import ./mound { Disc, Glyph }
import ./snapping { grid }

pub const chamber = Disc { center: Point { x: 900, y: 1190 }, radius: 215 }
pub const carving_reach = 185
pub const hill_count = 13
pub const highest = 220
pub const width_step = 10
pub const carving_gap = 70

// From the outer ring of the calendar to the inner.
pub const glyphs: [Glyph; 3] = [:spiral, :waves, :sun]

pub table Obstacle | plural: Str | most: Int | narrowest: Int | widest: Int {
  boulder          | "boulders"  | 12        | 60             | 200
  marsh            | "marshes"   | 8         | 120            | 500
}

// A boulder or a marsh.
pub data Round { at: Point, width: Int }
pub Round is Json

pub data Site {
  heights: [Int; hill_count],
  spiral: Point?,
  waves: Point?,
  sun: Point?,
  boulders: List<Round>,
  marshes: List<Round>,
}

pub Site is Json

// A link that names no site is set here, so this mustn't change.
pub const first_site = Site {
  heights: [120, 70, 40, 85, 150, 175, 110, 70, 115, 140, 80, 35, 85],
  spiral: Point { x: 780, y: 1310 },
  waves: Point { x: 900, y: 1360 },
  sun: Point { x: 1020, y: 1310 },
  boulders: [
    Round { at: Point { x: 310, y: 1150 }, width: 128 },
    Round { at: Point { x: 1500, y: 1090 }, width: 104 },
    Round { at: Point { x: 1420, y: 1190 }, width: 64 },
  ],
  marshes: [],
}

pub fn Site.carving(self, glyph: Glyph) -> Point? {
  match glyph {
    :spiral => @spiral
    :waves => @waves
    :sun => @sun
  }
}

pub fn Site.rounds(self, kind: Obstacle) -> [Round] {
  if kind == :boulder { @boulders } else { @marshes }
}

pub type Flaw =
  | bad_height
  | no_carving
  | too_far(Glyph)
  | too_near(Glyph, Glyph)
  | too_many(Obstacle)
  | bad_width(Obstacle)
  | outside_field(Obstacle)
  | on_floor(Obstacle)
  | off_steps

// The limits of a site. They're in the owner's own numbers, so that a slip in a constant shows.
pub spec fn has_flaw(site: Site, flaw: Flaw) -> Bool {
  match flaw {
    :bad_height => any height in site.heights { height < 0 or height > 220 }
    :no_carving => site.spiral is none and site.waves is none and site.sun is none
    :too_far(glyph) => site.carving(glyph) is some(at) and squared(at, 900, 1190) > 185 * 185
    :too_near(one, other) => one != other
      and site.carving(one) is some(a)
      and site.carving(other) is some(b)
      and squared(a, b.x, b.y) < 70 * 70
    :too_many(:boulder) => site.boulders.size > 12
    :too_many(:marsh) => site.marshes.size > 8
    :bad_width(:boulder) => any it in site.boulders { it.width < 60 or it.width > 200 }
    :bad_width(:marsh) => any it in site.marshes { it.width < 120 or it.width > 500 }
    :outside_field(kind) => any it in site.rounds(kind) { overhangs_field(it) }
    :on_floor(kind) => any it in site.rounds(kind) { touches_floor(it) }
    :off_steps => (any height in site.heights { height % 5 != 0 })
      or (any glyph: Glyph { site.carving(glyph) is some(at) and is_off_steps(at) })
      or any kind: Obstacle {
        any it in site.rounds(kind) { is_off_steps(it.at) or has_odd_width(kind, it) }
      }
  }
}

pub spec fn is_sound(site: Site) -> Bool {
  every flaw: Flaw { not has_flaw(site, flaw) }
}

spec fn squared(point: Point, x: Int, y: Int) -> Int {
  (x - point.x) * (x - point.x) + (y - point.y) * (y - point.y)
}

spec fn overhangs_field(it: Round) -> Bool {
  it.at.x - it.width / 2 < 100
    or it.at.x + it.width / 2 > 1700
    or it.at.y - it.width / 2 < 440
    or it.at.y + it.width / 2 > 1400
}

spec fn touches_floor(it: Round) -> Bool {
  squared(it.at, 900, 1190) <= (215 + it.width / 2) * (215 + it.width / 2)
}

spec fn is_off_steps(point: Point) -> Bool { point.x % 5 != 0 or point.y % 5 != 0 }

spec fn has_odd_width(kind: Obstacle, it: Round) -> Bool {
  it.width % 10 != 0 and not (kind == :boulder and it.width is 128 | 104 | 64)
}

pub fn Site.flaw(self) -> Flaw? {
  // No site that breaks a limit gets by, and the reason that's given is true of it.
  claim (result is none) == is_sound(self)
  claim if result is some(flaw) { has_flaw(self, flaw) }

  @flaw_in_hills()
    else @flaw_in_carvings()
    else @flaw_in_rounds(:boulder)
    else @flaw_in_rounds(:marsh)
}

fn Site.flaw_in_hills(self) -> Flaw? {
  if not @heights.all(height => 0 <= height <= highest) { return :bad_height }
  if not @heights.all(height => height % grid == 0) { return :off_steps }
  none
}

fn Site.flaw_in_carvings(self) -> Flaw? {
  claim if result is some(flaw) { has_flaw(self, flaw) }
  claim if result is none {
    not has_flaw(self, :no_carving) and every one: Glyph {
      not has_flaw(self, :too_far(one))
        and not (@carving(one) is some(at) and is_off_steps(at))
        and every other: Glyph { not has_flaw(self, :too_near(one, other)) }
    }
  }

  if glyphs.all(glyph => @carving(glyph) is none) { return :no_carving }
  for glyph in glyphs {
    at = @carving(glyph) else continue
    if at.squared_distance(chamber.center) > carving_reach * carving_reach {
      return :too_far(glyph)
    }

    if not is_on_steps(at) { return :off_steps }
  }

  @crowding(:spiral, :waves) else @crowding(:spiral, :sun) else @crowding(:waves, :sun)
}

fn Site.crowding(self, one: Glyph, other: Glyph) -> Flaw? {
  squared_gap = (try @carving(one)).squared_distance(try @carving(other))
  if squared_gap < carving_gap * carving_gap { :too_near(one, other) } else { none }
}

fn Site.flaw_in_rounds(self, kind: Obstacle) -> Flaw? {
  claim if result is some(flaw) { has_flaw(self, flaw) }
  claim if result is none {
    not (has_flaw(self, :too_many(kind))
      or has_flaw(self, :bad_width(kind))
      or has_flaw(self, :outside_field(kind))
      or has_flaw(self, :on_floor(kind))
      or any it in @rounds(kind) { is_off_steps(it.at) or has_odd_width(kind, it) })
  }

  if @rounds(kind).size > kind.most { return :too_many(kind) }
  for round in @rounds(kind) {
    if flaw_in_round(kind, round) is some(flaw) { return flaw }
  }

  none
}

fn flaw_in_round(kind: Obstacle, round: Round) -> Flaw? {
  Round { at, width } = round
  if not (kind.narrowest <= width <= kind.widest) { return :bad_width(kind) }
  radius = width / 2
  if not (field_left + radius <= at.x <= field_right - radius
      and field_top + radius <= at.y <= field_bottom - radius) {
    return :outside_field(kind)
  }

  reach = chamber.radius + radius
  if at.squared_distance(chamber.center) <= reach * reach { return :on_floor(kind) }

  // The first three boulders are older than the steps.
  is_first_width = first_site.rounds(kind).any(it => it.width == width)
  if is_on_steps(at) and (width % width_step == 0 or is_first_width) { none } else { :off_steps }
}

fn is_on_steps(point: Point) -> Bool { point.x % grid == 0 and point.y % grid == 0 }
