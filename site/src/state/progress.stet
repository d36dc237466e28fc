// What's kept in the browser between visits. Walls that come from here are checked before they're
// used.
import json { Json }
import storage
import ../rules/geometry { Segment }

// `best` is the least stone with which the mound has been solved.
pub data Work { walls: List<Segment> = [], best: Int? = none }
Work is Json

data Saved { last_open: Text = "", mounds: Map<Text, Work> = Map() }
Saved is Json

live saved = storage.slot("midwinter", Saved {})

pub live last_open = @saved.value.last_open

pub fn work_on(id: Str) -> Work { @saved.value.mounds.get(id) else Work {} }

pub fn remember_open(id: Str) { @saved.change(it => it.last_open = copy id) }

pub fn remember_walls(id: Str, walls: [Segment], solved_with: Int?) {
  @saved.change(it => {
    edit work = it.mounds.get_or_insert(id, Work {})
    work.walls = copy walls
    if solved_with is some(stone) { work.best = min(stone, work.best else stone) }
  })
}
