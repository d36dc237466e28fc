// The carvings. Their outlines are SVG paths, so the canvas and the markup can both draw them.
import browser
import ../rules/mound { Carving, Glyph }
import ./brush { Pen, Vector, fill_circle, glow, gold, stroke_circle }

// Each fits in a circle of radius 20 round the origin.
pub table outline(glyph: Glyph) -> Literal {
  :spiral => "M0 0a3 3 0 0 1 6 0a6.5 6.5 0 0 1-13 0a10 10 0 0 1 20 0a14 14 0 0 1-28 0a16 16 0 0 1 16-17"
  :sun    => "M6 0a6 6 0 0 1-12 0a6 6 0 0 1 12 0M12 0h6M-12 0h-6M0 12v6M0-12v-6M8.5 8.5l4 4M-8.5 8.5l-4 4M8.5-8.5l4-4M-8.5-8.5l-4-4"
  :waves  => "M-14-7l7-6l7 6l7-6l7 6M-14 3l7-6l7 6l7-6l7 6M-14 13l7-6l7 6l7-6l7 6"
}

pub fn paint_carving(pen: Pen, carving: Carving, is_lit: Bool) {
  place = Vector.at(carving.at)
  if is_lit { glow(pen, place, 130.0, gold, 0.9) }
  fill_circle(pen, place, 33.0, if is_lit { "#ffe9ad" } else { "#1d1b29" })
  stroke_circle(pen, place, 33.0, if is_lit { "#fffbe8" } else { "#6f6a80" }, 2.0)
  pen.save()
  pen.translate(place.x, place.y)
  pen.scale(1.35, 1.35)
  pen.stroke_style = if is_lit { "#8a4410" } else { "#b3adc4" }
  pen.line_width = 2.6
  pen.stroke(Path2D(outline(carving.glyph)))
  pen.restore()
}
