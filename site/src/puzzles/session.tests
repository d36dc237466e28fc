import ../rules/sketch { Grip, Part }
import ./catalog { puzzles }
import ./puzzle { at, wall }

test "saved walls are opened only on a mound that will bear them" {
  // The fourth mound has a marsh there.
  saved = [wall(800, 900, 900, 900)]
  expect Session(puzzles, 1, saved).layout.walls == saved
  expect Session(puzzles, 3, saved).layout.walls == []
}

type Shift = Int where -300 <= it <= 300
type Across = Int where 0 <= it <= 1800
type Down = Int where 400 <= it <= 1500

type Step =
  | draw(Across, Down, Shift, Shift)
  | pull(u8, Part, Shift, Shift, is_same_step: Bool)
  | remove(u8)
  | clear
  | undo
  | redo

type Steps = List<Step> where it.size <= 12

test "Undo and Redo agree with a plain list of the walls that have stood" (steps: Steps) {
  var session = Session(puzzles, 1, [wall(725, 1085, 820, 750), wall(300, 600, 400, 600)])
  var versions: List<List<Segment>> = [session.layout.walls], now = 0
  for step in steps {
    if step is :undo {
      expect session.undo_step() == (now > 0)
      now = max(now - 1, 0)
    } else if step is :redo {
      expect session.redo_step() == (now < versions.size - 1)
      now = min(now + 1, versions.size - 1)
    } else if change_for(step, session.layout.walls.size) is some(change) {
      // The page only joins a step to one that it has just made.
      is_same_step = step is :pull(_, _, _, _, true) and now > 0 and now == versions.size - 1
      if session.make(change, is_same_step: is_same_step) catch _ { false } {
        if not is_same_step { now += 1 }
        versions.truncate(now)
        versions.push(session.layout.walls)
      }
    }

    expect session.layout.walls == versions[now]
  }
}

fn change_for(step: Step, wall_count: Size) -> Change? {
  match step {
    :draw(x, y, dx, dy) => :draw(at(x, y), at(x + dx, y + dy))
    :pull(n, part, dx, dy, _) if wall_count > 0 =>
      :pull(Grip { wall: n % wall_count, part }, dx, dy)
    :remove(n) if wall_count > 0 => :remove(n % wall_count)
    :clear => :clear
    else => none
  }
}
