// Puts a carving's wishes, how it's doing and the features of a site into words.
import ./light { Calendar, Track }
import ./mound { Glyph }
import ./shaping { Feature }
import ./site { Site }
import ./year { year_length }

pub table glyph_name(glyph: Glyph) -> Str {
  :spiral => "Spiral"
  :sun    => "Sun wheel"
  :waves  => "Waves"
}

pub fn feature_name(feature: Feature) -> Text {
  match feature {
    :carving(glyph) => glyph_name(glyph)
    :round(:boulder, place) => "Boulder {place + 1}"
    :round(:marsh, place) => "Marsh {place + 1}"
    :hill(place) => "Hill {place + 1}"
  }
}

// As in "Boulder 4: 120 cm across, at (900, 800)".
pub fn measurements(site: Site, feature: Feature) -> Text? {
  name = feature_name(feature)
  match feature {
    :carving(glyph) => site.carving(glyph).map(at => "{name}: at ({at.x}, {at.y})")
    :round(kind, place) => {
      round = try site.rounds(kind).get(place)
      "{name}: {round.width} cm across, at ({round.at.x}, {round.at.y})"
    }
    :hill(place) => "{name}: {site.heights[place]} cm high"
  }
}

// As in "5 of 7 mornings lit, 2 stray".
pub fn tally(track: Track) -> Text {
  (kept, stray) = (track.count(:kept), track.count(:stray))
  wanted = kept + track.count(:missed)
  lit = if wanted == 0 {
    "Asks for no light"
  } else {
    "{kept} of {wanted.with_noun("morning", "mornings")} lit"
  }

  if stray == 0 {
    "{lit}, {if wanted == 0 { "and gets none" } else { "no others" }}"
  } else {
    "{lit}, {stray} stray"
  }
}

pub fn lit_count(track: Track) -> Text {
  "Lit on {track.mornings.count(it => it.is_lit).with_noun("morning", "mornings")}"
}

// A morning is counted once, however many carvings it's wrong for.
pub fn faults(calendar: Calendar) -> Text {
  wrong = year.mornings(0, year_length)
    .count(day => calendar.tracks.any(track => track.mornings[day] is :missed | :stray))
  if wrong == 0 {
    "Every morning is right."
  } else {
    "{wrong.with_noun("morning is", "mornings are")} still wrong."
  }
}
