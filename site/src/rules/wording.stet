// Puts lengths, a site's features and flaws, and how each carving is doing into words.
import ./light { Calendar, Track }
import ./mound { Glyph }
import ./shaping { Feature }
import ./site { Flaw, Site, carving_gap, carving_reach, highest, width_step }
import ./snapping { grid }
import ./year { year_length }

// Centimeters as people read them, such as "3.4 m".
pub fn meters(centimeters: Int) -> Text { "{(F64(centimeters) / 100.0).to_fixed(1)} m" }

pub table glyph_name(glyph: Glyph) -> Str {
  :spiral => "Spiral"
  :sun    => "Sun wheel"
  :waves  => "Waves"
}

pub fn feature_name(feature: Feature) -> Text {
  match feature {
    :carving(glyph) => glyph_name(glyph)
    :round(:boulder, place) => "Boulder {place + 1}"
    :round(:marsh, place) => "Marsh {place + 1}"
    :hill(place) => "Hill {place + 1}"
  }
}

// As in "Boulder 4: 120 cm across, at (900, 800)".
pub fn measurements(site: Site, feature: Feature) -> Text? {
  name = feature_name(feature)
  match feature {
    :carving(glyph) => site.carving(glyph).map(at => "{name}: at ({at.x}, {at.y})")
    :round(kind, place) => {
      round = try site.rounds(kind).get(place)
      "{name}: {round.width} cm across, at ({round.at.x}, {round.at.y})"
    }
    :hill(place) => "{name}: {site.heights[place]} cm high"
  }
}

pub fn flaw_message(flaw: Flaw) -> Text {
  match flaw {
    :bad_height => "A hill has to be from 0 to {highest} cm high."
    :no_carving => "The chamber needs at least one carving."
    :too_far(glyph) =>
      "The {glyph_name(glyph)} can't be over {carving_reach} cm from the chamber's middle."
    :too_near(one, other) => "The {glyph_name(one)} would be too near the {glyph_name(other)}. Carvings keep {carving_gap} cm apart."
    :too_many(kind) => "There can't be more than {kind.most} {kind.plural}."
    :bad_width(kind) => "A {kind.name} has to be from {kind.narrowest} to {kind.widest} cm across."
    :outside_field(kind) => "A {kind.name} has to lie wholly within the field."
    :on_floor(kind) => "A {kind.name} can't touch the chamber's floor."
    :off_steps =>
      "Places and heights go in steps of {grid} cm, and widths in steps of {width_step}."
  }
}

// As in "5 of 7 mornings lit, 2 stray".
pub fn tally(track: Track) -> Text {
  (kept, stray) = (track.count(:kept), track.count(:stray))
  wanted = kept + track.count(:missed)
  lit = if wanted == 0 {
    "Asks for no light"
  } else {
    "{kept} of {wanted.with_noun("morning", "mornings")} lit"
  }

  if stray == 0 {
    "{lit}, {if wanted == 0 { "and gets none" } else { "no others" }}"
  } else {
    "{lit}, {stray} stray"
  }
}

pub fn lit_count(track: Track) -> Text {
  "Lit on {track.mornings.count(it => it.is_lit).with_noun("morning", "mornings")}"
}

// A morning is counted once, however many carvings it's wrong for.
pub fn faults(calendar: Calendar) -> Text {
  wrong = year.mornings(0, year_length)
    .count(day => calendar.tracks.any(track => track.mornings[day] is :missed | :stray))
  if wrong == 0 {
    "Every morning is right."
  } else {
    "{wrong.with_noun("morning is", "mornings are")} still wrong."
  }
}
