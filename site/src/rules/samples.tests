// What the tests of the rules have in common.
import ./geometry { Coordinate, Point }
import ./horizon { Horizon }
import ./mound { Carving, Disc, Mound }
import ./site { Round }
import ./year { mornings }

pub fn round(x: Coordinate, y: Coordinate, width: Int) -> Round {
  Round { at: Point { x, y }, width }
}

// Level ground with nothing on it. The carving is 10 m from the skyline, straight below the equinox
// sunrise, and asks for the two equinoxes.
pub fn bare_mound() -> Mound {
  Mound {
    horizon: Horizon([0; 13]),
    chamber: Disc { center: Point { x: 860, y: 1250 }, radius: 100 },
    carvings: [Carving { glyph: :spiral, at: Point { x: 860, y: 1340 }, days: mornings(12, 12) }],
    stone: 4000,
  }
}
