import ./first_mounds
import ./later_mounds
import ./puzzle { Puzzle }

// From the easiest to the hardest.
pub const puzzles: List<Puzzle> = [
  first_mounds.fallen_passage(),
  first_mounds.equal_night(),
  first_mounds.long_day(),
  first_mounds.the_mire(),
  later_mounds.twice_told(),
  later_mounds.needles_eye(),
  later_mounds.two_solstices(),
  later_mounds.three_sisters(),
]
