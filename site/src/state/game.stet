// The puzzle that's open, and the walls that stand in it.
import ../puzzles/catalog { puzzles }
import ../puzzles/puzzle { Puzzle }
import ../rules/layout { Layout }
import ../rules/light { survey }

pub var puzzle = puzzles[0]
pub var layout = bare_layout(puzzles[0])

pub live calendar = survey(@layout.mound, @layout.walls)

fn bare_layout(chosen: Puzzle) -> Layout {
  Layout(chosen.mound, []) catch _ { panic("every mound begins with a way in") }
}
