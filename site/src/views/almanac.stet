// The panel beside the plan: the calendar, and how each carving is doing.
import icons { Icon }
import ../paint/glyphs { outline }
import ../rules/light { Track }
import ../rules/wording { glyph_name, lit_count, tally }
import ../rules/year { day_name, year_length }
import ../state/clock
import ../state/game
import ../state/hand
import ../state/overlay
import ./ring { Ring }
import ./sharing { Sharing }
import ./verdict { Verdict }

pub view Almanac() {
  is_free = game.puzzle.kind == :free

  <section class="almanac" aria-label="Calendar">
    <Ring calendar={hand.calendar}/>
    <DayControls/>
    if not is_free { <Legend/> }
    <ul class="carvings" aria-label="Carvings">
      for i, track in hand.calendar.tracks key i {
        <CarvingRow track={track} ring={ring_name(i, hand.calendar.tracks.size)}/>
      }
    </ul>
    if is_free { <Sharing/> } else { <Verdict/> }
  </section>
}

view Legend() {
  <ul class="legend" aria-label="Key to the ring">
    <li><span class="swatch kept"></span>"Asked for, and lit"</li>
    <li><span class="swatch missed"></span>"Asked for, but dark"</li>
    <li><span class="swatch stray"></span>"Stray light"</li>
  </ul>
}

view DayControls() {
  <div class="days">
    <button class="ghost icon" aria-label="Previous day" on.click={clock.step(-1)}>
      <Icon name={icons.chevron_left}/>
    </button>
    <p>
      <strong id="day">{day_name(clock.day)}</strong>
      <small>"Day {clock.day + 1} of {year_length}"</small>
    </p>
    <button class="ghost icon" aria-label="Next day" on.click={clock.step(1)}>
      <Icon name={icons.chevron_right}/>
    </button>
    <button class="play" on.click={clock.toggle_playing()}>
      if clock.is_playing {
        <Icon name={icons.pause}/>"Pause"
      } else {
        <Icon name={icons.play}/>"Play the year"
      }
    </button>
  </div>
}

view CarvingRow(track: Track, ring: Str) {
  is_lit = track.mornings[clock.day].is_lit
  is_sighted = not overlay.muted.has(track.carving.glyph)
  name = glyph_name(track.carving.glyph)

  <li class.lit={is_lit} class.right={track.is_right()}>
    <svg
      viewBox="-21 -21 42 42"
      role="img"
      aria-label={if is_lit { "Lit today" } else { "Dark today" }}
    >
      <path d={outline(track.carving.glyph)}/>
    </svg>
    <span class="name">
      <strong>{name}</strong>if ring != "" { <small>" {ring}"</small> }
    </span>
    <span class="tally">
      if game.puzzle.kind == :free {
        {lit_count(track)}
      } else {
        {tally(track)}
        if track.is_right() { <Icon name={icons.check}/> }
      }
    </span>
    <button
      class="ghost icon small"
      aria-label="Sightlines of the {name}"
      aria-pressed={is_sighted}
      data-tip="Show or hide its sightlines"
      on.click={overlay.toggle_sightlines(track.carving.glyph)}
    >
      <Icon name={if is_sighted { icons.eye } else { icons.eye_off }}/>
    </button>
  </li>
}

fn ring_name(place: Int, count: Int) -> Str {
  if count == 1 { return "" }
  if place == 0 { "outer ring" } else if place == count - 1 { "inner ring" } else { "middle ring" }
}
