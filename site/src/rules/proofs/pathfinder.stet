// Why the search's routes can be walked.
part of pathfinder

spec fn is_free(cell: Cell, stones: [Stone], radius: Radius) -> Bool {
  every stone in stones {
    not point_of(cell).is_within(reach_of(stone, radius), stone.spine)
  }
}

spec fn are_neighbors(a: Cell, b: Cell) -> Bool {
  -1 <= a % columns - b % columns <= 1 and -1 <= a / columns - b / columns <= 1
}

// Each cell that has been reached leads to a neighbor that has been reached too.
spec fn leads_on(toward_goal: [Cell?]) -> Bool {
  toward_goal.size == cell_count and every cell in 0..cell_count {
    if toward_goal[cell] is some(next) {
      toward_goal[next] is not none and are_neighbors(cell, next)
    }
  }
}

spec fn is_flood(toward_goal: [Cell?], is_blocked: [Bool]) -> Bool {
  leads_on(toward_goal)
    and is_blocked.size == cell_count
    and every cell in 0..cell_count { toward_goal[cell] is none or not is_blocked[cell] }
}

proof fn step_is_clear(a: Cell, b: Cell, stones: [Stone], radius: Radius) {
  spec step = Segment { from: point_of(a), to: point_of(b) }

  require radius >= 25, are_neighbors(a, b), is_free(a, stones, radius), is_free(b, stones, radius)

  claim is_clear(step, stones, radius)

  prove every stone in stones { are_apart(step, stone.spine, stone.radius + radius) } by {
    short_step_clears(step, stone.spine, stone.radius + radius)
  }
}
