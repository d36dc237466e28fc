// The puzzle that's open, and the walls that stand in it. They can only change by way of this file.
import extra/undo
import ../rules/geometry { Segment }
import ../rules/layout { Layout, Refusal, is_true_of }
import ../rules/mound { Mound }
import ../rules/sketch { Change, does_as_asked, proposed }
import ./puzzle { Puzzle }

pub type Session {
  pub readonly puzzles: List<Puzzle>,
  // The open puzzle's place in the list.
  pub readonly number: Size,
  pub readonly layout: Layout,
  pub readonly history: undo.History<List<Segment>>,
}
  // The walls that stand were checked against the mound that's open, and no other.
  claim @number < @puzzles.size and @layout.mound == @puzzles[@number].mound
  // Nothing that's done to the walls opens another mound.
  claim every method { @puzzles == old @puzzles and @number == old @number }

// Opens a puzzle on the walls that were saved for it, or on none if those break a rule.
pub fn Session.new(take puzzles: List<Puzzle>, number: Size, saved: [Segment]) -> Session {
  claim result.puzzles == old puzzles and result.number == number
  claim if Layout(result.layout.mound, saved) succeeds {
    result.layout.walls == saved
  } else {
    result.layout.walls.is_empty()
  }

  // Undo can't bring in another mound's walls.
  claim not result.history.can_undo() and not result.history.can_redo()

  mound = puzzles[number].mound
  layout = Layout(mound, saved) catch _ {
    Layout(mound, []) catch _ { panic("every mound begins with a way in") }
  }

  Session { puzzles, number, layout, history: undo.History<List<Segment>>.new(max_steps: 200) }
}

pub fn Session.puzzle(self) -> read Puzzle { @puzzles[@number] }

// Returns whether any wall changed. With `is_same_step`, one Undo takes back both this change and
// the one before it.
pub fn Session.make(edit self, change: Change, is_same_step: Bool = false) -> Bool fails Refusal {
  claim if succeeds {
    does_as_asked(change, old @layout, @layout.walls)
      and result == (@layout.walls != old @layout.walls)
  }

  claim if fails why {
    identical(self, old self) and is_true_of(why, @layout.mound, proposed(@layout, change))
  }

  next = Layout(@puzzle().mound, proposed(@layout, change))
  if next.walls == @layout.walls { return false }
  if not is_same_step { @history.record(@layout.walls) }
  @layout = next
  true
}

// These two return false if there's no such step.
pub fn Session.undo_step(edit self) -> Bool {
  var walls = copy @layout.walls
  if not @history.undo(edit walls) { return false }
  @layout = rebuilt(@puzzle().mound, walls)
  true
}

pub fn Session.redo_step(edit self) -> Bool {
  var walls = copy @layout.walls
  if not @history.redo(edit walls) { return false }
  @layout = rebuilt(@puzzle().mound, walls)
  true
}

fn rebuilt(mound: Mound, walls: [Segment]) -> Layout {
  Layout(mound, walls) catch _ { panic("these walls have stood here before") }
}
