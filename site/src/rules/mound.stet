// A mound is everything on the plan but the player's walls. Shaping open ground makes a new one.
import ./geometry { Distance, Point, Segment }
import ./horizon { Horizon }
import ./year { Day }

// A wall is 30 cm thick.
pub const wall_radius = 15

pub type Radius = Int where 1 <= it <= 1000

// A stone covers every point within `radius` of its spine. A round boulder's spine has no length.
pub data Stone { spine: Segment, radius: Radius }

pub data Disc { center: Point, radius: Radius }

pub type Glyph = spiral | sun | waves

// `days` are the mornings on which it asks for light.
pub data Carving { glyph: Glyph, at: Point, days: List<Day> }

pub data Mound {
  horizon: Horizon,
  chamber: Disc,
  carvings: List<Carving>,
  boulders: List<Stone> = [],
  // Light and people cross a marsh, but it won't bear a wall.
  marshes: List<Disc> = [],
  // How much wall can be built, in centimeters.
  stone: Distance,
}

// Everything that's in the way of light and of people.
pub fn Mound.stones_with(self, walls: [Segment]) -> List<Stone> {
  @boulders + walls.map(wall => Stone { spine: wall, radius: wall_radius })
}

pub fn Disc.spine(self) -> Segment { Segment { from: @center, to: @center } }
