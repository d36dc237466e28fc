// What the page's tests have in common. Places on the plan are in its own centimeters.
import test_tabs { BrowserTab, TestColor, css }

fn scale(tab: BrowserTab) -> F64 { tab.bounding_box(css("#plan")).width / 1800.0 }

pub fn color_at(tab: BrowserTab, x: Int, y: Int) -> TestColor {
  tab.color_at(css("#plan"), F64(x) * scale(tab), F64(y) * scale(tab))
}

// The days whose cells in the ring are of this kind.
pub fn ring_days(tab: BrowserTab, kind: Str, glyph: Str = "spiral") -> List<Int> {
  var days = List<Int>()
  for day in 0..48 {
    if tab.count(css(".track-{glyph} .is-{kind}[data-day='{day}']")) == 1 { days.push(day) }
  }

  days
}

pub fn today(tab: BrowserTab) -> Text { tab.texts(css("#day"))[0] }
pub fn tallies(tab: BrowserTab) -> List<Text> { tab.texts(css(".tally")) }
