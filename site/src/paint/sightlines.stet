// The lines that the rule of light checks, and the marks on the skyline that they lead to.
import browser
import ../rules/horizon { Horizon }
import ../rules/light { Morning, Track }
import ../rules/year { Festival, year_length }
import ./brush {
  Pen, Vector, chalk, ember, fill_circle, gold, night, stroke_circle, stroke_through, write,
}

// The second half of the year retraces the first, so only the first is painted.
const midsummer = year_length / 2

pub fn paint_sightlines(pen: Pen, horizon: Horizon, track: Track) {
  for day in 0..=midsummer {
    line = [Vector.at(track.carving.at), Vector.at(horizon.sunrise(day))]
    match track.mornings[day] {
      :kept => stroke_through(pen, line, "rgb(255 236 170 / 0.8)", 2.2)
      :missed => stroke_through(pen, line, gold.css(opacity: 0.9), 2.6, dashes: [12.0, 14.0])
      :stray => stroke_through(pen, line, ember.css(opacity: 0.75), 2.4)
      :dark => continue
    }
  }
}

pub fn paint_sunrise_marks(pen: Pen, horizon: Horizon, tracks: [Track]) {
  for day in 0..=midsummer {
    place = Vector.at(horizon.sunrise(day))
    match most_pressing(tracks.map(track => track.mornings[day])) {
      :kept => fill_circle(pen, place, 6.0, gold.css())
      :missed => {
        fill_circle(pen, place, 6.0, night.css())
        stroke_circle(pen, place, 6.0, gold.css(), 2.5)
      }
      :stray => fill_circle(pen, place, 6.0, ember.css())
      :dark => fill_circle(pen, place, 3.5, chalk.css(opacity: 0.6))
    }
  }

  for (festival, name) in [
    (Festival.midwinter, "Midwinter"),
    (Festival.spring, "Equinoxes"),
    (Festival.midsummer, "Midsummer"),
  ] {
    place = Vector.at(horizon.sunrise(festival.day()))
    (top, bottom) = (place - Vector { x: 0.0, y: 58.0 }, place - Vector { x: 0.0, y: 36.0 })
    stroke_through(pen, [top, bottom], chalk.css(opacity: 0.6), 2.0)
    pen.save()
    pen.shadow_color = night.css(opacity: 0.8)
    pen.shadow_blur = 5
    write(pen, name, top - Vector { x: 0.0, y: 12.0 }, 32.0, chalk.css())
    pen.restore()
  }
}

// One mark stands for all the carvings, so it shows whatever still needs work.
fn most_pressing(mornings: [Morning]) -> Morning {
  [Morning.stray, Morning.missed, Morning.kept].first_where(kind => mornings.has(kind)) else :dark
}
