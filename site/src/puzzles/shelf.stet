// The puzzles that the player has left for now, each with its own steps for Undo and Redo. A
// Session begins with no steps and never changes its puzzle, so a step can't reach another mound.
import ./scores { Saved }
import ./session { Session }

pub type Shelf { sessions: Map<Text, Session> = Map() }
  claim every id, session in @sessions { session.puzzle.id == id }

pub fn Shelf.new() -> Shelf { Shelf {} }

pub fn Shelf.put(edit self, session: Session) {
  claim @sessions.get(session.puzzle.id) == session
  claim every id: Text {
    id == session.puzzle.id or @sessions.get(id) == (old @sessions).get(id)
  }

  @sessions[session.puzzle.id] = session
}

pub fn Shelf.resume(self, id: Str, saved: Saved) -> Session? {
  // A puzzle comes back just as it was left, if its site and walls are still those that are saved.
  claim if @sessions.get(id) is some(left) and left.design() == saved.work_on(id).design() {
    result == left
  }

  // It never gives another mound's steps, or steps that lead back from anything but what's saved.
  claim if result is some(found) {
    found.puzzle.id == id and found.design() == saved.work_on(id).design()
  }

  session = try @sessions.get(id)
  if is_as_saved(session, saved) { session } else { none }
}

pub fn Shelf.forget_changed(edit self, saved: Saved) {
  // It forgets exactly the puzzles whose saved site or walls have changed.
  claim every id, left in old @sessions {
    if left.design() == saved.work_on(id).design() {
      @sessions.get(id) == left
    } else {
      not @sessions.has(id)
    }
  }

  @sessions.retain((_, session) => is_as_saved(session, saved))
}

fn is_as_saved(session: Session, saved: Saved) -> Bool {
  session.design() == saved.work_on(session.puzzle.id).design()
}
