// The colors of the land and the sky as the year turns.
import ../rules/year { year_length }
import ./brush { Color, rgb }

pub data Season { sky: Color, dawn: Color, hills: Color, ground: Color, grass: Color }
Season is vector

const seasons = [
  Season {
    sky: rgb(22.0, 28.0, 70.0),
    dawn: rgb(214.0, 128.0, 128.0),
    hills: rgb(52.0, 54.0, 98.0),
    ground: rgb(96.0, 108.0, 142.0),
    grass: rgb(196.0, 208.0, 232.0),
  },
  Season {
    sky: rgb(36.0, 58.0, 106.0),
    dawn: rgb(232.0, 166.0, 140.0),
    hills: rgb(46.0, 66.0, 94.0),
    ground: rgb(68.0, 108.0, 88.0),
    grass: rgb(160.0, 204.0, 140.0),
  },
  Season {
    sky: rgb(44.0, 86.0, 136.0),
    dawn: rgb(246.0, 200.0, 140.0),
    hills: rgb(44.0, 78.0, 88.0),
    ground: rgb(80.0, 112.0, 62.0),
    grass: rgb(200.0, 214.0, 120.0),
  },
  Season {
    sky: rgb(50.0, 40.0, 86.0),
    dawn: rgb(232.0, 136.0, 92.0),
    hills: rgb(72.0, 52.0, 78.0),
    ground: rgb(116.0, 92.0, 66.0),
    grass: rgb(222.0, 164.0, 92.0),
  },
]

// `time` is in days since Midwinter, and may be between two of them.
pub fn season_at(time: F64) -> Season {
  quarters = time.floor_mod(F64(year_length)) / F64(year_length) * 4.0
  last = quarters.floor().to_int_clamped(0, 3)
  seasons[last] + (seasons[(last + 1) % 4] - seasons[last]) * (quarters - F64(last))
}
