// What's shown on the plan besides the stones and the light.
import ../rules/geometry { Segment }
import ../rules/mound { Glyph }
import ./clock
import ./game
import ./hand

const walk_milliseconds = 3200.0

// The carvings whose sightlines have been turned off.
pub var muted: List<Glyph> = []

// The walls of the puzzle's solution that have been chalked on the ground.
pub var hints: List<Segment> = []

// How far the visitor has walked toward the chamber, from 0 to 1.
pub var walked = 0.0

// A wall that's only pressed hasn't moved, so it leaves a true passage true.
pub live is_won = game.puzzle.kind != :free and hand.calendar.is_solved and not hand.has_draft

// The marks that are showing. A true passage has no need of them.
pub live chalk: List<Segment> = if @is_won { [] } else { @hints }

pub fn reset() {
  @muted = []
  @hints = []
}

pub fn show_hint() {
  if game.puzzle.solution.get(@hints.size) is some(wall) { @hints.push(wall) }
}

pub fn toggle_sightlines(glyph: Glyph) {
  if @muted.has(glyph) { @muted.retain(other => other != glyph) } else { @muted.push(glyph) }
}

// The visitor waits at the gate until the passage is right.
task walk_in {
  restart on @is_won, game.puzzle.id

  @walked = 0.0
  if not @is_won { return }
  if clock.prefers_stillness() { @walked = 1.0 }
  start = await Window.next_frame()
  while @walked < 1.0 {
    now = await Window.next_frame()
    @walked = min((now - start) / walk_milliseconds, 1.0)
  }
}
