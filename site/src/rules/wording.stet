// Puts a carving's wishes, and how it's doing, into words.
import ./light { Calendar, Track }
import ./mound { Glyph }
import ./year { year_length }

pub table glyph_name(glyph: Glyph) -> Str {
  :spiral => "Spiral"
  :sun    => "Sun wheel"
  :waves  => "Waves"
}

// As in "5 of 7 mornings lit, 2 stray".
pub fn tally(track: Track) -> Text {
  (kept, stray) = (track.count(:kept), track.count(:stray))
  wanted = kept + track.count(:missed)
  lit = if wanted == 0 {
    "Asks for no light"
  } else {
    "{kept} of {wanted.with_noun("morning", "mornings")} lit"
  }

  if stray == 0 {
    "{lit}, {if wanted == 0 { "and gets none" } else { "no others" }}"
  } else {
    "{lit}, {stray} stray"
  }
}

pub fn lit_count(track: Track) -> Text {
  "Lit on {track.mornings.count(it => it.is_lit).with_noun("morning", "mornings")}"
}

// A morning is counted once, however many carvings it's wrong for.
pub fn faults(calendar: Calendar) -> Text {
  wrong = year.mornings(0, year_length)
    .count(day => calendar.tracks.any(track => track.mornings[day] is :missed | :stray))
  if wrong == 0 {
    "Every morning is right."
  } else {
    "{wrong.with_noun("morning is", "mornings are")} still wrong."
  }
}
