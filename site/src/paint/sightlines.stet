// The lines that the rule of light checks, and the marks on the skyline that they lead to.
import browser
import ../rules/horizon { Horizon, plan_width }
import ../rules/light { Morning, Track }
import ../rules/year { Festival, year_length }
import ./brush {
  Pen, Vector, chalk, ember, fill_circle, gold, legibility, night, stroke_circle, stroke_through,
  write,
}

// The second half of the year retraces the first, so only the first is painted.
const midsummer = year_length / 2

pub fn paint_sightlines(pen: Pen, horizon: Horizon, track: Track) {
  width = 2.4 * legibility(pen)
  for day in 0..=midsummer {
    line = [Vector.at(track.carving.at), Vector.at(horizon.sunrise(day))]
    match track.mornings[day] {
      :kept => stroke_through(pen, line, "rgb(255 236 170 / 0.8)", width)
      :missed => stroke_through(pen, line, gold.css(opacity: 0.9), width, dashes: [12.0, 14.0])
      :stray => stroke_through(pen, line, ember.css(opacity: 0.75), width)
      :dark => continue
    }
  }
}

pub fn paint_sunrise_marks(pen: Pen, horizon: Horizon, tracks: [Track]) {
  for day in 0..=midsummer {
    place = Vector.at(horizon.sunrise(day))
    match most_pressing(tracks.map(track => track.mornings[day])) {
      :kept => fill_circle(pen, place, 6.0, gold.css())
      :missed => {
        fill_circle(pen, place, 6.0, night.css())
        stroke_circle(pen, place, 6.0, gold.css(), 2.5)
      }
      :stray => fill_circle(pen, place, 6.0, ember.css())
      :dark => fill_circle(pen, place, 3.5, chalk.css(opacity: 0.6))
    }
  }

  paint_signpost(pen, "Midwinter", Vector.at(horizon.sunrise(Festival.midwinter.day())))
  paint_signpost(pen, "Equinoxes", Vector.at(horizon.sunrise(Festival.spring.day())))
  paint_signpost(pen, "Midsummer", Vector.at(horizon.sunrise(Festival.midsummer.day())))
}

fn paint_signpost(pen: Pen, name: Str, place: Vector) {
  up = Vector { x: 0.0, y: -1.0 }
  stroke_through(pen, [place + up * 36.0, place + up * 58.0], chalk.css(opacity: 0.6), 2.0)

  // A maker's hills can be high enough to push a name off the plan.
  size = 32.0 * legibility(pen)
  label = Vector { x: min(place.x, F64(plan_width) - 2.3 * size), y: max(place.y - 70.0, size) }
  pen.save()
  pen.shadow_color = night.css()
  pen.shadow_blur = 5
  write(pen, name, label, size, "white")
  pen.restore()
}

// One mark stands for all the carvings, so it shows whatever still needs work.
fn most_pressing(mornings: [Morning]) -> Morning {
  [Morning.stray, Morning.missed, Morning.kept].first_where(kind => mornings.has(kind)) else :dark
}
