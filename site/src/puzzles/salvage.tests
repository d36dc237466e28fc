import ./puzzle { wall }
import ./scores { Work }

const played: List<(Text, Work)> = [
  ("fallen-passage", Work { walls: [wall(720, 1020, 840, 1055)], best: 160 }),
  ("open-ground", Work { walls: [wall(600, 900, 800, 900), wall(1000, 800, 1200, 900)] }),
  ("gift-600-900-800-900", Work { best: 230 }),
  ("equal-night", Work { walls: [wall(200, 600, 300, 600)], best: 350 }),
]

type Victim = Int where 0 <= it < 4

// All that was played, with this text in place of one mound's record.
fn saved_with(victim: Victim, record: Str) -> Text {
  var members = List<Text>()
  for i, (id, work) in played {
    members.push("\"{id}\":{if i == victim { record } else { json.encode(work) }}")
  }

  `{"last_open":"equal-night","mounds":{` + members.join(",") + "}}"
}

fn expect_others_kept(victim: Victim, record: Str) {
  saved = read_saved(saved_with(victim, record)) else Saved()
  for i, (id, work) in played {
    if i != victim { expect saved.work_on(id) == work }
  }

  expect saved.last_open == "equal-night"
}

const scraps: List<Text> = [
  `{`,
  `}`,
  `[`,
  `]`,
  `"`,
  `\`,
  `,`,
  `:`,
  `-`,
  `9`,
  `1e999`,
  `null`,
  `"best":`,
  `"walls":`,
  `"\ud800"`,
]

test "however one record is garbled, every other mound keeps its walls and its best" (
  victim: Victim,
  from: u8,
  length: u8,
  junk: List<u8>,
) {
  record = json.encode(played[victim].1)
  start = Int(from) % record.size
  end = min(start + length, record.size)
  middle = junk.map(it => scraps[it % scraps.size]).join("")
  expect_others_kept(victim, "{record[..start]}{middle}{record[end..]}")
}

test "whatever text stands for one record, every other mound is kept" (victim: Victim, text: Text) {
  expect_others_kept(victim, text)
}

test "whatever JSON one record holds, every other mound is kept" (
  victim: Victim,
  sample: json.Sample,
) {
  expect_others_kept(victim, sample.tree().json())
}

test "a record that's nested deep, or names another mound, costs the others nothing" {
  expect_others_kept(
    each(0..4),
    each(
      "[".repeat(20_000) + "]".repeat(20_000),
      `{"walls":[],"walls":[]}`,
      `{"fallen-passage":{"walls":[]},"equal-night":{"walls":[],"best":9}}`,
    ),
  )
}
