// What the tests of the rules have in common.
import ./geometry { Coordinate, Point, Segment }
import ./horizon { Horizon }
import ./mound { Carving, Disc, Mound, Stone }
import ./site { Round }
import ./year { mornings }

pub fn line(x1: Coordinate, y1: Coordinate, x2: Coordinate, y2: Coordinate) -> Segment {
  Segment { from: Point { x: x1, y: y1 }, to: Point { x: x2, y: y2 } }
}

pub fn boulder(x: Coordinate, y: Coordinate, radius: mound.Radius) -> Stone {
  Stone { spine: line(x, y, x, y), radius }
}

pub fn round(x: Coordinate, y: Coordinate, width: Int) -> Round {
  Round { at: Point { x, y }, width }
}

// Level ground with nothing on it. The carving is 10 m from the skyline, straight below the equinox
// sunrise, and asks for the two equinoxes.
pub fn bare_mound() -> Mound {
  Mound {
    horizon: Horizon([0; 13]),
    chamber: Disc { center: Point { x: 860, y: 1250 }, radius: 100 },
    carvings: [Carving { glyph: :spiral, at: Point { x: 860, y: 1340 }, days: mornings(12, 12) }],
    stone: 4000,
  }
}
