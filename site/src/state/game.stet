// The puzzle that's open, its site and the walls that stand in it.
import ../puzzles/catalog { row_with }
import ../puzzles/ground { Objection }
import ../puzzles/puzzle { Puzzle }
import ../puzzles/session { Session }
import ../puzzles/shelf { Shelf }
import ../rules/layout { Refusal }
import ../rules/site { Site }
import ../rules/sketch { Change }
import ./clock
import ./opening
import ./progress

var session = saved_session(opening.first_puzzle())
var shelf = Shelf()

// A friend's puzzle that's open keeps its place in the row until the player leaves it.
pub live puzzles = row_with(if @puzzle.kind == :gift { @puzzle } else { opening.friends_puzzle })
pub live number = @puzzles.find_where(it => it.id == @puzzle.id) else panic("what's open is listed")
pub live puzzle = @session.puzzle
pub live site = @session.site()
pub live layout = @session.layout
pub live design = @session.design()
pub live is_untouched = @session.is_untouched()
pub live history = @session.history

// The browser's storage has another design for this puzzle than it had when this tab last looked.
pub live is_outdated = progress.work_on(@puzzle.id).design() != @last_saved
var last_saved = progress.work_on(@puzzle.id).design()

// Part of this puzzle's record couldn't be read, or its saved site or walls broke a rule.
pub live has_lost_work = progress.work_on(@puzzle.id).is_damaged or @design != @last_saved

fn saved_session(chosen: Puzzle) -> Session {
  Session(chosen, progress.work_on(chosen.id).design())
}

pub fn open(chosen: Puzzle) {
  @shelf.put(@session)
  take_up(@shelf.resume(chosen.id, progress.latest) else saved_session(chosen))
}

pub fn load_again() { take_up(saved_session(@puzzle)) }

fn take_up(take next: Session) {
  @session = next
  @last_saved = progress.work_on(@puzzle.id).design()
}

// This can't wait for the player's return, since another tab may have built the same walls again by
// then.
task forget_changed_mounds {
  restart on progress.latest

  @shelf.forget_changed(progress.latest)
}

pub fn make(change: Change, is_same_step: Bool = false) fails Refusal {
  if @session.make(change, is_same_step: is_same_step) { save() }
}

pub fn shape(next: Site, is_same_step: Bool = false) fails Objection {
  if @session.shape(next, is_same_step: is_same_step) { save() }
}

pub fn start_again() {
  if @session.start_again() { save() }
}

pub fn undo_step() {
  if is_up_to_date() and @session.undo_step() { save() }
}

pub fn redo_step() {
  if is_up_to_date() and @session.redo_step() { save() }
}

// A tab that was frozen may not have heard of another's save, so this asks the storage.
fn is_up_to_date() -> Bool {
  progress.read_again()
  not @is_outdated
}

fn save() {
  was_unsolved = progress.work_on(@puzzle.id).best is none
  progress.remember(@session)
  work = progress.work_on(@puzzle.id)
  @last_saved = work.design()
  if was_unsolved and work.best is not none { clock.tour_to(@puzzle.first_morning()) }
}
