// Which mornings light each carving, and whether those are the mornings that it asks for.
import ./geometry { Segment, are_apart }
import ./mound { Carving, Mound, wall_radius }
import ./year { Day, year_length }

// The rule of light: the straight line from the carving to that day's sunrise touches no boulder
// and no wall.
pub spec fn sees_sunrise(mound: Mound, walls: [Segment], carving: Carving, day: Day) -> Bool {
  line = Segment { from: carving.at, to: mound.horizon.sunrise(day) }
  (every boulder in mound.boulders { are_apart(line, boulder.spine, boulder.radius) })
    and every wall in walls { are_apart(line, wall, wall_radius) }
}

// The rule of winning: every carving is lit on the mornings that it asks for, and on no others.
pub spec fn solves(mound: Mound, walls: [Segment]) -> Bool {
  every carving in mound.carvings {
    every day in 0..year_length {
      sees_sunrise(mound, walls, carving, day) == carving.days.has(day)
    }
  }
}

pub fn is_lit(mound: Mound, walls: [Segment], carving: Carving, day: Day) -> Bool {
  claim result == sees_sunrise(mound, walls, carving, day)

  line = Segment { from: carving.at, to: mound.horizon.sunrise(day) }
  mound.boulders.all(boulder => line.clears(boulder.spine, boulder.radius))
    and walls.all(wall => line.clears(wall, wall_radius))
}

// What became of one carving on one day.
pub table Morning | is_lit: Bool | is_wanted: Bool {
  kept            | true         | true
  missed          | false        | true
  stray           | true         | false
  dark            | false        | false
}

table morning(is_lit: Bool, is_wanted: Bool) -> Morning {
  true  | true  => :kept
  false | true  => :missed
  true  | false => :stray
  false | false => :dark
}

// One carving's year.
pub data Track { carving: Carving, mornings: [Morning; year_length] }

pub fn Track.count(self, kind: Morning) -> Int { @mornings.count(it => it == kind) }

pub fn Track.is_right(self) -> Bool {
  claim result == every day in 0..year_length { @mornings[day].is_lit == @mornings[day].is_wanted }

  @mornings.all(it => it is :kept | :dark)
}

spec fn is_true_record(track: Track, mound: Mound, walls: [Segment], carving: Carving) -> Bool {
  track.carving == carving and every day in 0..year_length {
    track.mornings[day].is_lit == sees_sunrise(mound, walls, carving, day)
      and track.mornings[day].is_wanted == carving.days.has(day)
  }
}

fn track_of(mound: Mound, walls: [Segment], carving: Carving) -> Track {
  claim is_true_record(result, mound, walls, carving)

  var mornings = [Morning.dark; year_length]
  for day in 0..year_length {
    mornings[day] = morning(is_lit(mound, walls, carving, day), carving.days.has(day))
  }

  Track { carving, mornings }
}

pub data Calendar { tracks: List<Track>, is_solved: Bool }

pub fn survey(mound: Mound, walls: [Segment]) -> Calendar {
  // Each carving has a track, which is right about every day of the year.
  claim result.tracks.size == mound.carvings.size
  claim every i, carving in mound.carvings {
    is_true_record(result.tracks[i], mound, walls, carving)
  }

  // Nobody wins with a morning wrong, and nobody who has them all right is denied.
  claim result.is_solved == solves(mound, walls)

  var tracks = List<Track>()
  for carving in mound.carvings { tracks.push(track_of(mound, walls, carving)) }
  is_solved = tracks.all(track => track.is_right())
  Calendar { tracks, is_solved }
}
