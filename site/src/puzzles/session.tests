import ../rules/samples { round }
import ../rules/wall_grip { Part, WallGrip }
import ./catalog { puzzles }
import ./ground { open_ground }
import ./puzzle { at, wall }

test "saved walls are opened only on a mound that will bear them" {
  // The fourth mound has a marsh there.
  saved = [wall(800, 900, 900, 900)]
  expect Session(puzzles[1], Design { walls: saved }).layout.walls == saved
  expect Session(puzzles[3], Design { walls: saved }).layout.walls == []
}

test "a saved site that breaks a rule takes its walls with it, but bad walls leave their site" {
  walls: List<Segment> = [wall(600, 900, 800, 900)]
  (rounds, opened_site, opened_walls) = each(
    (List.filled(1, round(700, 780, 200)), true, true),
    (List.filled(1, round(700, 785, 200)), true, false),
    (List.filled(1, round(900, 1190, 200)), false, false),
  )
  site = Site { ..first_site, marshes: rounds }
  expect Session(open_ground, Design { site, walls }).design() == Design {
    site: if opened_site { site } else { none },
    walls: if opened_walls { walls } else { [] },
  }
}

test "a saved site with no way in isn't opened" {
  boulders = [round(900, 870, 200), round(735, 965, 100), round(1065, 965, 100)]
  saved = Design { site: Site { ..first_site, boulders }, walls: [wall(200, 600, 300, 600)] }
  expect Session(open_ground, saved).design() == Design {}
}

test "a site that's saved for a numbered mound doesn't shape it" {
  session = Session(puzzles[0], Design { site: first_site, walls: [wall(200, 600, 300, 600)] })
  expect session.layout.mound == puzzles[0].mound and session.layout.walls.size == 1
}

type Shift = Int where -300 <= it <= 300
type Across = Int where 0 <= it <= 1800
type Down = Int where 400 <= it <= 1500

type Step =
  | draw(Across, Down, Shift, Shift)
  | pull(u8, Part, Shift, Shift, is_same_step: Bool)
  | remove(u8)
  | clear
  | undo
  | redo

type Steps = List<Step> where it.size <= 12

test "Undo and Redo agree with a plain list of the walls that have stood" (steps: Steps) {
  walls = [wall(725, 1085, 820, 750), wall(300, 600, 400, 600)]
  var session = Session(puzzles[1], Design { walls })
  var versions: List<List<Segment>> = [session.layout.walls], now = 0
  for step in steps {
    if step is :undo {
      expect session.undo_step() == (now > 0)
      now = max(now - 1, 0)
    } else if step is :redo {
      expect session.redo_step() == (now < versions.size - 1)
      now = min(now + 1, versions.size - 1)
    } else if change_for(step, session.layout.walls.size) is some(change) {
      // The page only joins a step to one that it has just made.
      is_same_step = step is :pull(_, _, _, _, true) and now > 0 and now == versions.size - 1
      if session.make(change, is_same_step: is_same_step) catch _ { false } {
        if not is_same_step { now += 1 }
        versions.truncate(now)
        versions.push(session.layout.walls)
      }
    }

    expect session.layout.walls == versions[now]
  }
}

fn change_for(step: Step, wall_count: Size) -> Change? {
  match step {
    :draw(x, y, dx, dy) => :draw(at(x, y), at(x + dx, y + dy))
    :pull(n, part, dx, dy, _) if wall_count > 0 =>
      :pull(WallGrip { wall: n % wall_count, part }, dx, dy)
    :remove(n) if wall_count > 0 => :remove(n % wall_count)
    :clear => :clear
    else => none
  }
}

type Spot = Int where 0 <= it < 30
type Act = build(Spot) | drop_boulder(Spot) | flood(Spot) | clear | start_again | undo | redo
type Acts = List<Act> where it.size <= 16

// These are close together at the chamber's mouth, so that things get in each other's way.
fn place_of(spot: Spot) -> (Across, Down) { (650 + spot % 6 * 100, 640 + spot / 6 * 100) }

test "shaping and walls share one Undo and Redo, in the order that they were done" (acts: Acts) {
  var session = Session(open_ground, Design {})
  var versions = List.filled(1, (first_site, List<Segment>())), now = 0
  for act in acts {
    var site = copy versions[now].0, walls = copy versions[now].1
    is_done = match act {
      :build(spot) => {
        (x, y) = place_of(spot)
        walls.push(wall(x, y, x + 100, y))
        session.make(:add(wall(x, y, x + 100, y))) catch _ { false }
      }
      :drop_boulder(spot) | :flood(spot) => {
        (x, y) = place_of(spot)
        edit rounds = if act is :flood(_) { site.marshes } else { site.boulders }
        rounds.push(round(x, y, 120))
        session.shape(site) catch _ { false }
      }
      :clear => {
        walls.clear()
        session.make(:clear)
      }
      :start_again => {
        site = first_site
        walls.clear()
        session.start_again()
      }
      :undo => {
        expect session.undo_step() == (now > 0)
        now = max(now - 1, 0)
        false
      }
      :redo => {
        expect session.redo_step() == (now < versions.size - 1)
        now = min(now + 1, versions.size - 1)
        false
      }
    }

    if is_done {
      expect (site, walls) != versions[now]
      now += 1
      versions.truncate(now)
      versions.push((site, walls))
    }

    expect (session.site(), session.layout.walls) == versions[now]
    expect session.layout.mound == mound_on(versions[now].0)
  }
}
