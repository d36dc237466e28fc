// Puts a carving's wishes, and how it's doing, into words.
import ./light { Track }
import ./mound { Glyph }

pub table glyph_name(glyph: Glyph) -> Str {
  :spiral => "Spiral"
  :sun    => "Sun wheel"
  :waves  => "Waves"
}

// As in "5 of 7 mornings lit, 2 stray".
pub fn tally(track: Track) -> Text {
  (kept, stray) = (track.count(:kept), track.count(:stray))
  wanted = kept + track.count(:missed)
  lit = "{kept} of {wanted.with_noun("morning", "mornings")} lit"
  if stray == 0 { "{lit}, no others" } else { "{lit}, {stray} stray" }
}
