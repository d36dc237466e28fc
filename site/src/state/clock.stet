// Which day it is, and the sun's glide from one day to another.
import ../rules/year { Day, day_after, year_length }

const day_length = 220ms

pub var day: Day = 0
pub var is_playing = false
var last_stop: Day? = none

// The day that's painted, in days since Midwinter. It chases `day`, and comes to rest exactly on
// it.
pub var time = 0.0

pub fn go_to(chosen: Day) {
  @is_playing = false
  @day = chosen
}

pub fn step(count: Int) { go_to(day_after(@day, count: count)) }

pub fn toggle_playing() {
  @is_playing = not @is_playing
  @last_stop = none
}

// Plays the year until it next comes to this day.
pub fn tour_to(goal: Day) {
  @is_playing = not prefers_stillness()
  @last_stop = goal
}

pub fn prefers_stillness() -> Bool { Window.matches_media("(prefers-reduced-motion: reduce)") }

task play {
  run while @is_playing

  loop {
    @day = day_after(@day)
    await sleep(day_length)
    if @last_stop == @day { break }
  }

  @is_playing = false
}

task glide {
  run while @time != F64(@day)

  var last_frame = await Window.next_frame()
  loop {
    now = await Window.next_frame()
    @time = glided(@time, @day, (now - last_frame) / 1000.0)
    last_frame = now
  }
}

// Goes the shorter way round the year, and faster when there's further to go.
fn glided(from: F64, goal: Day, seconds: F64) -> F64 {
  year = F64(year_length)
  gap = (F64(goal) - from + year / 2.0).floor_mod(year) - year / 2.0
  stride = max(gap.abs() * 12.0 - 8.0, 1000.0 / F64(day_length.ms())) * seconds
  if stride >= gap.abs() or prefers_stillness() { return F64(goal) }

  (from + stride * gap.sign()).floor_mod(year)
}
