// A site as a link holds it: its heights, and then its spiral, waves, sun wheel, boulders and
// marshes, each after a letter of its own. What's read from here hasn't been checked.
import ../rules/geometry { Coordinate, Point }
import ../rules/mound { Glyph }
import ../rules/site { Round, Site, has_flaw, hill_count, is_sound }

part proofs/site_code

pub fn site_code(site: Site) -> Text {
  carvings = "s{place_code(site.spiral)}w{place_code(site.waves)}u{place_code(site.sun)}"
  "{heights_code(site.heights)}{carvings}b{rounds_code(site.boulders)}m{rounds_code(site.marshes)}"
}

pub fn read_site(code: Str) -> Site? {
  (heights, some(after_heights)) = code.cut('s') else return none
  (spiral, some(after_spiral)) = after_heights.cut('w') else return none
  (waves, some(after_waves)) = after_spiral.cut('u') else return none
  (sun, some(after_sun)) = after_waves.cut('b') else return none
  (boulders, some(marshes)) = after_sun.cut('m') else return none
  Site {
    heights: try read_heights(heights),
    spiral: if spiral.is_empty() { none } else { try read_point(spiral) },
    waves: if waves.is_empty() { none } else { try read_point(waves) },
    sun: if sun.is_empty() { none } else { try read_point(sun) },
    boulders: try read_rounds(boulders),
    marshes: try read_rounds(marshes),
  }
}

fn heights_code(heights: [Int]) -> Text { heights.map(height => "{height}").join("-") }

fn read_heights(code: Str) -> [Int; hill_count]? {
  numbers = try read_numbers(code)
  if numbers.size != hill_count { return none }
  var heights = [0; hill_count]
  for i, number in numbers { heights[i] = number }
  heights
}

fn read_numbers(code: Str) -> List<Int>? {
  spec pieces = code.parts('-')
  claim (result is not none) == every piece in pieces {
    parsed_int(piece) is some(n) and Int.min_value() <= n <= Int.max_value()
  }

  claim if result is some(found) {
    found.size == pieces.size and every i, piece in pieces { parsed_int(piece) == some(found[i]) }
  }

  var numbers = List<Int>()
  for piece in code.split('-') { numbers.push(try piece.to_int()) }
  numbers
}

fn place_code(place: Point?) -> Text {
  if place is some(point) { point_code(point) } else { "" }
}

fn point_code(point: Point) -> Text { "{point.x}-{point.y}" }

fn read_point(code: Str) -> Point? {
  (x, some(y)) = code.cut('-') else return none
  Point { x: try Coordinate.of(try x.to_int()), y: try Coordinate.of(try y.to_int()) }
}

fn rounds_code(rounds: [Round]) -> Text { rounds.map(round_code).join("_") }

fn read_rounds(code: Str) -> List<Round>? {
  spec pieces = if code.is_empty() { [] } else { code.parts('_') }
  claim (result is not none) == every piece in pieces { read_round(piece) is not none }
  claim if result is some(found) {
    found.size == pieces.size and every i, piece in pieces { read_round(piece) == some(found[i]) }
  }

  var rounds = List<Round>()
  if code.is_empty() { return rounds }
  for piece in code.split('_') { rounds.push(try read_round(piece)) }
  rounds
}

fn round_code(round: Round) -> Text { "{round.width}-{point_code(round.at)}" }

fn read_round(code: Str) -> Round? {
  (width, some(place)) = code.cut('-') else return none
  Round { at: try read_point(place), width: try width.to_int() }
}
