// The puzzle that's open, its site and the walls that stand in it.
import ../puzzles/catalog
import ../puzzles/gift { gift_with_id }
import ../puzzles/ground { Objection, open_ground }
import ../puzzles/puzzle { Puzzle }
import ../puzzles/session { Session }
import ../puzzles/shelf { Shelf }
import ../rules/layout { Refusal }
import ../rules/site { Site }
import ../rules/sketch { Change }
import ./clock
import ./place
import ./progress

// The friend's puzzle that's asked for, or else the one whose link was followed last.
var friend = gift_with_id(place.asked_for) else gift_with_id(place.friend)

var session = saved_session(found_in(row_with(@friend), place.asked_for else place.last_open))
var shelf = Shelf()

// A friend's puzzle that's open keeps its place in the row until the player leaves it.
pub live puzzles = row_with(if @puzzle.kind == :gift { @puzzle } else { @friend })
pub live number = @puzzles.find_where(it => it.id == @puzzle.id) else panic("what's open is listed")
pub live puzzle = @session.puzzle
pub live site = @session.site()
pub live layout = @session.layout
pub live design = @session.design()
pub live is_untouched = @session.is_untouched()
pub live history = @session.history

// The browser's storage has another design for this puzzle than it had when this tab last looked.
pub live is_outdated = progress.work_on(@puzzle.id).design() != @last_saved
var last_saved = progress.work_on(@puzzle.id).design()

// Part of this puzzle's record couldn't be read, or its saved site or walls broke a rule.
pub live has_lost_work = progress.work_on(@puzzle.id).is_damaged or @design != @last_saved

// It has the numbered mounds, then open ground, and then a friend's puzzle.
fn row_with(gift: Puzzle?) -> List<Puzzle> {
  var row = catalog.puzzles + [open_ground]
  if gift is some(received) { row.push(received) }
  row
}

pub fn list_friend(id: Str) { @friend = gift_with_id(id) }

pub fn listed(id: Str) -> Puzzle { found_in(row_with(@friend), id) }

// A puzzle that's no longer in the row gives way to the first mound.
fn found_in(row: [Puzzle], id: Str) -> Puzzle { row.first_where(it => it.id == id) else row[0] }

fn saved_session(chosen: Puzzle) -> Session {
  Session(chosen, progress.work_on(chosen.id).design())
}

pub fn open(chosen: Puzzle) {
  @shelf.put(@session)
  take_up(@shelf.resume(chosen.id, progress.latest) else saved_session(chosen))
}

pub fn load_again() { take_up(saved_session(@puzzle)) }

fn take_up(take next: Session) {
  @session = next
  @last_saved = progress.work_on(@puzzle.id).design()
}

// This can't wait for the player's return, since another tab may have built the same walls again by
// then.
task forget_changed_mounds {
  restart on progress.latest

  @shelf.forget_changed(progress.latest)
}

pub fn make(change: Change, is_same_step: Bool = false) fails Refusal {
  if @session.make(change, is_same_step: is_same_step) { save() }
}

pub fn shape(next: Site, is_same_step: Bool = false) fails Objection {
  if @session.shape(next, is_same_step: is_same_step) { save() }
}

pub fn start_again() {
  if @session.start_again() { save() }
}

pub fn undo_step() {
  if is_up_to_date() and @session.undo_step() { save() }
}

pub fn redo_step() {
  if is_up_to_date() and @session.redo_step() { save() }
}

// A tab that was frozen may not have heard of another's save, so this asks the storage.
fn is_up_to_date() -> Bool {
  progress.read_again()
  not @is_outdated
}

fn save() {
  was_unsolved = progress.work_on(@puzzle.id).best is none
  progress.remember(@session)
  work = progress.work_on(@puzzle.id)
  @last_saved = work.design()
  if was_unsolved and work.best is not none { clock.tour_to(@puzzle.first_morning()) }
}
