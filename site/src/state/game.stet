// The puzzle that's open, and the walls that stand in it.
import router
import extra/undo
import ../puzzles/catalog
import ../puzzles/gift { open_ground, read_gift }
import ../puzzles/puzzle { Puzzle }
import ../rules/layout { Layout }
import ../rules/light { survey }
import ./clock
import ./progress

// The numbered mounds, then open ground, and then a friend's puzzle if the address has one.
pub var puzzles = all_puzzles()

// The open puzzle's place in the list.
pub var number =
  @puzzles.find_last_where(it => it.kind == :gift or it.id == progress.last_open) else 0

pub live puzzle = @puzzles[@number]

pub var layout = saved_layout(@puzzle)
pub var history = undo.History<Layout>.new(max_steps: 200)

// The browser's storage has other walls for this puzzle than it had when this tab last looked.
pub live is_outdated = progress.work_on(@puzzle.id).walls != @last_saved
var last_saved = progress.work_on(@puzzle.id).walls

fn all_puzzles() -> List<Puzzle> {
  var found = catalog.puzzles + [open_ground]
  if read_gift(router.query("walls") else "") is some(received) { found.push(received) }
  found
}

pub fn open(chosen: Int) {
  @number = chosen
  progress.remember_open(@puzzle.id)
  load()
}

pub fn load() {
  @layout = saved_layout(@puzzle)
  @last_saved = progress.work_on(@puzzle.id).walls
  @history.clear()
}

// With `is_same_step`, one Undo takes back both this change and the one before it.
pub fn build(next: Layout, is_same_step: Bool = false) {
  if next.walls == @layout.walls { return }
  if not is_same_step { @history.record(@layout) }
  @layout = next
  save()
}

pub fn undo_step() {
  if @history.undo(edit @layout) { save() }
}

pub fn redo_step() {
  if @history.redo(edit @layout) { save() }
}

fn save() {
  is_solved = @puzzle.kind != :free and survey(@layout.mound, @layout.walls).is_solved
  if is_solved and progress.work_on(@puzzle.id).best is none {
    clock.tour_to(@puzzle.first_morning())
  }

  progress.remember_walls(
    @puzzle.id,
    @layout.walls,
    if is_solved { @layout.stone_used() } else { none },
  )
  @last_saved = progress.work_on(@puzzle.id).walls
}

// Saved walls that break a rule are left out.
fn saved_layout(chosen: Puzzle) -> Layout {
  Layout(chosen.mound, progress.work_on(chosen.id).walls) catch _ {
    Layout(chosen.mound, []) catch _ { panic("every mound begins with a way in") }
  }
}
