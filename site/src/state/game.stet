// The puzzle that's open, and the walls that stand in it.
import extra/undo
import ../puzzles/catalog { puzzles }
import ../puzzles/puzzle { Puzzle }
import ../rules/layout { Layout }

pub var puzzle = puzzles[0]
pub var layout = bare_layout(puzzles[0])
pub var history = undo.History<Layout>.new(max_steps: 200)

// With `is_same_step`, one Undo takes back both this change and the one before it.
pub fn build(next: Layout, is_same_step: Bool = false) {
  if next.walls == @layout.walls { return }
  if not is_same_step { @history.record(@layout) }
  @layout = next
}

pub fn undo_step() { @history.undo(edit @layout) }
pub fn redo_step() { @history.redo(edit @layout) }

fn bare_layout(chosen: Puzzle) -> Layout {
  Layout(chosen.mound, []) catch _ { panic("every mound begins with a way in") }
}
