// The calendar ring. It has a track for each carving, and it's also the control that turns the
// year.
import math { tau }
import ../paint/glyphs { outline }
import ../rules/light { Calendar, Track }
import ../rules/year { Day, Festival, day_after, day_name, year_length }
import ../state/clock
import ./first_pointer { first_pointer }

const outer_radius = 162.0
const degrees_a_day = 360.0 / F64(year_length)

pub view Ring(calendar: Calendar) {
  live pointer = first_pointer()

  track_width = if calendar.tracks.size == 1 { 46.0 } else { 84.0 / F64(calendar.tracks.size) }
  inner_radius = outer_radius - track_width * F64(calendar.tracks.size)

  <svg
    id="ring"
    viewBox="-200 -200 400 400"
    role="slider"
    tabindex="0"
    aria-label="Day of the year"
    aria-valuemin="1"
    aria-valuemax={year_length}
    aria-valuenow={clock.day + 1}
    aria-valuetext={day_name(clock.day)}
    on.pointerdown={if @pointer.begins(event) { turn_to(event) }}
    on.pointermove={if @pointer.owns(event) { turn_to(event) }}
    on.pointerup={_ = @pointer.ends(event)}
    on.pointercancel={_ = @pointer.ends(event)}
    on.keydown={turn_by_key(event)}
  >
    for festival in Festival.all { <FestivalLabel festival={festival}/> }
    for i, track in calendar.tracks key i {
      <Cells track={track} outer={outer_radius - track_width * F64(i)} width={track_width}/>
    }
    <g class="hand" transform="rotate({clock.time * degrees_a_day})">
      <path d={sector(0, inner_radius - 1.0, outer_radius + 3.0, 0.0)}/>
      <circle cy={10.0 - inner_radius} r="5"/>
    </g>
    for i, track in calendar.tracks key i {
      <Emblem track={track} place={i} count={calendar.tracks.size}/>
    }
  </svg>
}

view Cells(track: Track, outer: F64, width: F64) {
  <g class="track track-{track.carving.glyph.name}">
    for day in 0..year_length {
      <path
        class="cell is-{track.mornings[day].name}"
        data-day={day}
        d={sector(day, outer - width + 4.0, outer, 0.14)}
      />
    }
  </g>
}

// Labels on the lower half are turned over, so that they can be read.
view FestivalLabel(festival: Festival) {
  degrees = F64(festival.day()) * degrees_a_day
  is_low = 90.0 < degrees < 270.0

  <text
    class.major={Int(festival) % 2 == 0}
    transform="rotate({if is_low { degrees - 180.0 } else { degrees }})"
    y={if is_low { 186.0 } else { -176.0 }}
  >
    {festival.title}
  </text>
}

// The carvings, in the middle of the ring, as they look this morning.
view Emblem(track: Track, place: Int, count: Int) {
  (spread, scale) = if count == 1 { (0.0, 3.4) } else { (33.0, 1.3) }
  (x, y) = polar(F64(place * year_length / count) - if count == 2 { 12.0 } else { 0.0 }, spread)

  <path
    class="emblem"
    class.lit={track.mornings[clock.day].is_lit}
    transform="translate({x} {y}) scale({scale})"
    d={outline(track.carving.glyph)}
  />
}

// Midwinter is at the top, and the year runs clockwise.
fn polar(day: F64, radius: F64) -> (F64, F64) {
  angle = tau * day / F64(year_length)
  ((radius * angle.sin()).round_to(2), (-radius * angle.cos()).round_to(2))
}

// One day's part of a ring. `inset` is the share of a day that's left empty on each side.
fn sector(day: Day, inner: F64, outer: F64, inset: F64) -> Text {
  (start, end) = (F64(day) - 0.5 + inset, F64(day) + 0.5 - inset)
  corners = [polar(start, inner), polar(start, outer), polar(end, outer), polar(end, inner)]
  "M{corners.map(((x, y)) => "{x} {y}").join("L")}Z"
}

fn turn_to(event: PointerEvent) {
  angle = (event.x - event.width / 2.0).atan2(event.height / 2.0 - event.y)
  clock.go_to(day_after(0, count: (angle / tau * F64(year_length)).round().to_int_clamped()))
}

fn turn_by_key(event: KeyEvent) {
  if event.ctrl or event.alt or event.meta { return }
  match event.key {
    "ArrowRight" | "ArrowUp" => clock.step(1)
    "ArrowLeft" | "ArrowDown" => clock.step(-1)
    "PageUp" => clock.step(year.festival_spacing)
    "PageDown" => clock.step(-year.festival_spacing)
    "Home" => clock.go_to(0)
    "End" => clock.go_to(year_length - 1)
    else => return
  }

  event.prevent_default()
  event.stop_propagation()
}
