// The model year: eight festivals, six days apart. Day 0 is Midwinter.

pub const year_length = 48
pub const festival_spacing = 6

pub type Day = Int where 0 <= it < year_length

pub table Festival | title: Str {
  midwinter        | "Midwinter"
  imbolc           | "Imbolc"
  spring           | "Spring Equinox"
  beltane          | "Beltane"
  midsummer        | "Midsummer"
  lughnasa         | "Lughnasa"
  autumn           | "Autumn Equinox"
  samhain          | "Samhain"
}

pub fn Festival.day(self) -> Day { Int(self) * festival_spacing }

// The year is a circle, so this goes round in either direction.
pub fn day_after(day: Day, count: Int = 1) -> Day { (day + count).floor_mod(year_length) }

// The sun passes each place on the horizon twice a year. This is the other day that it rises there.
pub fn twin(day: Day) -> Day { (year_length - day) % year_length }

pub fn days_from_midwinter(day: Day) -> Int { min(day, twin(day)) }

// The days from `first` to `last` days away from Midwinter, on both sides of it, in order.
pub fn mornings(first: Int, last: Int) -> List<Day> {
  var days = List<Day>()
  for day in 0..year_length {
    if first <= days_from_midwinter(day) <= last { days.push(day) }
  }

  days
}

// Names a day by the nearest festival, as in "2 days before Imbolc".
pub fn day_name(day: Day) -> Text {
  past = day % festival_spacing
  if past == 0 { return festival_on(day).title }
  if past <= festival_spacing / 2 {
    return "{past.with_noun("day", "days")} after {festival_on(day).title}"
  }

  left = festival_spacing - past
  "{left.with_noun("day", "days")} before {festival_on(day_after(day, count: left)).title}"
}

// The festival that's on this day, or else the last one before it.
fn festival_on(day: Day) -> Festival { Festival.all[day / festival_spacing] }
