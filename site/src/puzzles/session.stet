// The puzzle that's open, its site and the walls that stand in it. They can only change by way of
// this file.
import extra/undo
import ../rules/geometry { Segment }
import ../rules/layout { Layout, Refusal, is_true_of }
import ../rules/site { Site, first_site, is_sound }
import ../rules/sketch { Change, does_as_asked, proposed }
import ./ground { Objection, is_fair, layout_on, mound_on }
import ./puzzle { Puzzle }

// All that a player has made of one puzzle. `site` is none unless the ground has been shaped.
pub data Design { site: Site? = none, walls: List<Segment> = [] }

pub type Session {
  pub readonly puzzle: Puzzle,
  pub readonly shaped: Site?,
  pub readonly layout: Layout,
  pub readonly history: undo.History<Design>,
}
  // The walls that stand were checked against the mound that's open, and no other.
  claim is_set_on(@layout, @puzzle, @shaped)
  // Nothing that's done to the walls or the site opens another mound.
  claim every method { @puzzle == old @puzzle }

// Only open ground is ever shaped, and only within the limits of a site.
spec fn is_set_on(layout: Layout, puzzle: Puzzle, shaped: Site?) -> Bool {
  if shaped is some(site) {
    puzzle.kind == :free and is_sound(site) and layout.mound == mound_on(site)
  } else {
    layout.mound == puzzle.mound
  }
}

// Opens a puzzle on what was saved for it. Walls that break a rule are left out, and a site that
// breaks one takes its walls with it.
pub fn Session.new(puzzle: Puzzle, saved: Design) -> Session {
  claim result.puzzle == puzzle
  claim if saved.site is some(site) and puzzle.kind == :free {
    if layout_on(site, saved.walls) succeeds {
      result.shaped == site and result.layout.walls == saved.walls
    } else {
      result.layout.walls.is_empty()
        and result.shaped == if layout_on(site, []) succeeds { saved.site } else { none }
    }
  } else if Layout(puzzle.mound, saved.walls) succeeds {
    result.shaped is none and result.layout.walls == saved.walls
  } else {
    result.shaped is none and result.layout.walls.is_empty()
  }

  // Undo can't bring in another mound's walls.
  claim not result.history.can_undo() and not result.history.can_redo()

  site = if puzzle.kind == :free { saved.site } else { none }
  for design in [Design { site, walls: saved.walls }, Design { site }, Design {}] {
    layout = built(puzzle, design) else continue
    history = undo.History<Design>.new(max_steps: 200)
    return Session { puzzle, shaped: design.site, layout, history }
  }

  panic("every mound begins with a way in")
}

pub fn Session.design(self) -> Design { Design { site: @shaped, walls: @layout.walls } }

// This only means something on open ground.
pub fn Session.site(self) -> Site { @shaped else first_site }

// Returns whether any wall changed. With `is_same_step`, one Undo takes back both this change and
// the one before it.
pub fn Session.make(edit self, change: Change, is_same_step: Bool = false) -> Bool fails Refusal {
  claim if succeeds {
    does_as_asked(change, old @layout, @layout.walls)
      and result == (@layout.walls != old @layout.walls)
  }

  // Building, even to clear every wall, leaves the site alone.
  claim @shaped == old @shaped and @layout.mound == old @layout.mound

  claim if fails why {
    identical(self, old self) and is_true_of(why, @layout.mound, proposed(@layout, change))
  }

  next = Layout(@layout.mound, proposed(@layout, change))
  if next.walls == @layout.walls { return false }
  if not is_same_step { @history.record(@design()) }
  @layout = next
  true
}

// The same, for a change to the site.
pub fn Session.shape(edit self, site: Site, is_same_step: Bool = false) -> Bool fails Objection {
  require @puzzle.kind == :free
  claim if succeeds { @site() == site and result == (site != old @site()) }
  claim if fails why {
    identical(self, old self) and is_fair(why, site, @layout.walls)
  }

  // Shaping never moves or removes a wall.
  claim @layout.walls == old @layout.walls

  if site == @site() { return false }
  next = layout_on(site, @layout.walls)
  if not is_same_step { @history.record(@design()) }
  @shaped = site
  @layout = next
  true
}

pub fn Session.is_untouched(self) -> Bool { @site() == first_site and @layout.walls.is_empty() }

// Returns false if there was nothing to take away.
pub fn Session.start_again(edit self) -> Bool {
  claim @site() == first_site and @layout.walls.is_empty()

  if @is_untouched() { return false }
  @history.record(@design())
  @restore(Design {})
  true
}

// These two return false if there's no such step.
pub fn Session.undo_step(edit self) -> Bool {
  var design = @design()
  if not @history.undo(edit design) { return false }
  @restore(design)
  true
}

pub fn Session.redo_step(edit self) -> Bool {
  var design = @design()
  if not @history.redo(edit design) { return false }
  @restore(design)
  true
}

fn Session.restore(edit self, design: Design) {
  @layout = built(@puzzle, design) else panic("this design has stood here before")
  @shaped = design.site
}

fn built(puzzle: Puzzle, design: Design) -> Layout? {
  claim if result is some(layout) {
    is_set_on(layout, puzzle, design.site) and layout.walls == design.walls
  }

  site = design.site else return Layout(puzzle.mound, design.walls) catch _ { return none }
  if puzzle.kind != :free { return none }
  layout_on(site, design.walls) catch _ { return none }
}
