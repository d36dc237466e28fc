// The site and the walls that were left on each mound, and the best that it has been solved.
import json { Json }
import ../rules/geometry { Segment }
import ../rules/layout { cost }
import ../rules/light { solves, survey }
import ../rules/site { Site }
import ./session { Design, Session }

// `best` is the least stone with which the mound has been solved. `is_damaged` says that part of
// the record couldn't be read. It's saved too, since the player may not open that mound until a
// later visit. The site is written first, so a record that's cut short can't have walls without it.
pub data Work {
  site: Site? = none,
  walls: List<Segment> = [],
  best: Int? = none,
  is_damaged: Bool = false,
}

Work is Json

pub fn Work.design(self) -> Design { Design { site: @site, walls: @walls } }

pub type Saved {
  // Only early releases set this. state/early_place.stet reads it.
  pub readonly last_open: Text = "",
  mounds: Map<Text, Work> = Map(),
  // The text as a whole couldn't be read, so records may be missing altogether.
  pub readonly is_damaged: Bool = false,
}
  // No best is ever lost, or replaced by a worse one.
  claim every method {
    every id, work in old @mounds { is_as_good(@best_on(id), work.best) }
  }

pub Saved is Json {
  is_saved = true
  skip is_damaged
}

spec fn is_as_good(now: Int?, before: Int?) -> Bool {
  if before is some(stone) { now is some(latest) and latest <= stone }
}

pub fn Saved.new(
  last_open: Str = "",
  take mounds: Map<Text, Work> = Map(),
  is_damaged: Bool = false,
) -> Saved {
  Saved { last_open, mounds, is_damaged }
}

pub fn Saved.work_on(self, id: Str) -> Work { @mounds.get(id) else Work {} }

spec fn Saved.best_on(self, id: Str) -> Int? { @work_on(id).best }

pub fn Saved.remember(edit self, session: Session) {
  spec puzzle = session.puzzle
  spec walls = session.layout.walls
  spec is_answer = puzzle.kind != :free and solves(puzzle.mound, walls)
  spec before = old @best_on(puzzle.id)

  // The site and the walls are filed under their own mound, and every other mound is left alone.
  claim @work_on(puzzle.id).walls == walls and @work_on(puzzle.id).site == session.shaped
  claim every id: Text { id == puzzle.id or @mounds.get(id) == (old @mounds).get(id) }

  // A new best is the stone in walls that solve this very mound, and no such walls go uncounted.
  claim @best_on(puzzle.id) == before
    or (is_answer and @best_on(puzzle.id) == some(walls.sum(cost)))
  claim if is_answer { is_as_good(@best_on(puzzle.id), walls.sum(cost)) }

  // Nobody gets a star that they haven't earned, or goes without one that they have.
  claim (puzzle.standing(@best_on(puzzle.id)) == :starred)
    == (puzzle.standing(before) == :starred or (is_answer and walls.sum(cost) <= puzzle.thrifty))

  // New work takes the place of what was damaged.
  claim not @is_damaged and not @work_on(puzzle.id).is_damaged

  @is_damaged = false
  layout = session.layout
  edit work = @mounds.get_or_insert(session.puzzle.id, Work {})
  work.site = copy session.shaped
  work.walls = copy layout.walls
  work.is_damaged = false
  if session.puzzle.kind != :free and survey(layout.mound, layout.walls).is_solved {
    stone = layout.stone_used()
    work.best = min(stone, work.best else stone)
  }
}
