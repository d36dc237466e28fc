import ./first_mounds
import ./ground { open_ground }
import ./later_mounds
import ./puzzle { Puzzle }

// From the easiest to the hardest.
pub const puzzles: List<Puzzle> = [
  first_mounds.fallen_passage(),
  first_mounds.equal_night(),
  first_mounds.long_day(),
  first_mounds.the_mire(),
  later_mounds.twice_told(),
  later_mounds.needles_eye(),
  later_mounds.two_solstices(),
  later_mounds.three_sisters(),
]

// The row has the numbered mounds, then open ground, and then a friend's puzzle.
pub fn row_with(gift: Puzzle?) -> List<Puzzle> {
  var row = puzzles + [open_ground]
  if gift is some(received) { row.push(received) }
  row
}
