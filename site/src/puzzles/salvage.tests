import ../rules/samples { round }
import ../rules/site { first_site }
import ./puzzle { wall }
import ./scores { Work }

const shaped = Site { ..first_site, waves: none, marshes: [round(400, 700, 200)] }

const played: List<(Text, Work)> = [
  ("fallen-passage", Work { walls: [wall(720, 1020, 840, 1055)], best: 160 }),
  (
    "open-ground",
    Work { site: shaped, walls: [wall(600, 900, 800, 900), wall(1000, 800, 1200, 900)] },
  ),
  ("gift-600-900-800-900", Work { best: 230 }),
  ("equal-night", Work { walls: [wall(200, 600, 300, 600)], best: 350 }),
]

type Victim = Int where 0 <= it < 4

// All that was played, with this text in place of one mound's record.
fn saved_with(victim: Victim, record: Str) -> Text {
  var members = List<Text>()
  for i, (id, work) in played {
    members.push("\"{id}\":{if i == victim { record } else { json.encode(work) }}")
  }

  `{"last_open":"equal-night","mounds":{` + members.join(",") + "}}"
}

fn expect_others_kept(victim: Victim, record: Str) {
  saved = read_saved(saved_with(victim, record)) else Saved()
  for i, (id, work) in played {
    if i != victim { expect saved.work_on(id) == work }
  }

  expect saved.last_open == "equal-night"
}

const scraps: List<Text> = [
  `{`,
  `}`,
  `[`,
  `]`,
  `"`,
  `\`,
  `,`,
  `:`,
  `-`,
  `9`,
  `1e999`,
  `null`,
  `"best":`,
  `"walls":`,
  `"\ud800"`,
]

test "however one record is garbled, every other mound keeps its walls and its best" (
  victim: Victim,
  from: u8,
  length: u8,
  junk: List<u8>,
) {
  record = json.encode(played[victim].1)
  start = Int(from) % record.size
  end = min(start + length, record.size)
  middle = junk.map(it => scraps[it % scraps.size]).join("")
  expect_others_kept(victim, "{record[..start]}{middle}{record[end..]}")
}

test "whatever text stands for one record, every other mound is kept" (victim: Victim, text: Text) {
  expect_others_kept(victim, text)
}

test "whatever JSON one record holds, every other mound is kept" (
  victim: Victim,
  sample: json.Sample,
) {
  expect_others_kept(victim, sample.tree().json())
}

test "a record that's nested deep, or names another mound, costs the others nothing" {
  expect_others_kept(
    each(0..4),
    each(
      "[".repeat(20_000) + "]".repeat(20_000),
      `{"walls":[],"walls":[]}`,
      `{"fallen-passage":{"walls":[]},"equal-night":{"walls":[],"best":9}}`,
    ),
  )
}

const one_wall = `[{"from":{"x":200,"y":600},"to":{"x":300,"y":600}}]`

test "a damaged record keeps whichever of its walls and its best can be read" {
  (walls, has_walls) = each(
    (one_wall, true),
    (one_wall.replace(`,"y":600`, ""), false),
    (one_wall.replace("600", ""), false),
    (one_wall.replace("600", "99999"), false),
    (one_wall.replace("]", ""), false),
    (one_wall + one_wall, false),
    ("null", false),
  )
  best = each("350", "3.5", `"350"`, "[]", "")
  text = saved_with(0, `{"walls":` + walls + `,"best":` + best + "}")
  expect read_saved(text)?.work_on("fallen-passage") == Work {
    walls: if has_walls { [wall(200, 600, 300, 600)] } else { [] },
    best: if best == "350" { 350 } else { none },
    is_damaged: not has_walls or best != "350",
  }
}

test "wherever the text is cut off, nothing is made up, and the damage is noticed" {
  text = saved_with(0, json.encode(played[0].1))
  cut = text.first_bytes(each(0..text.size))
  saved = read_saved(cut) else Saved(is_damaged: true)
  expect saved.is_damaged
  for (id, work) in played {
    found = saved.work_on(id)
    if cut.contains(json.encode(work)) { expect found == work }
    expect found.walls == work.walls or found.walls.is_empty()
    expect found.best == work.best or found.best is none
    expect found.site == work.site or (found.site is none and found.walls.is_empty())
  }
}

test "a record that loses any character but a digit is known to be damaged" {
  record = json.encode(played[0].1)
  lost = each(0..record.size)
  if record[lost].is_digit() { return }
  saved = read_saved(saved_with(0, "{record[..lost]}{record[lost + 1..]}")) else Saved()
  expect saved.is_damaged or saved.work_on("fallen-passage").is_damaged
}

test "a shaped record that loses any character but a digit never has walls without their site" {
  record = json.encode(played[1].1)
  for lost in 0..record.size {
    if record[lost].is_digit() { continue }
    saved = read_saved(saved_with(1, "{record[..lost]}{record[lost + 1..]}")) else Saved()
    found = saved.work_on("open-ground")
    expect saved.is_damaged or found.is_damaged
    expect found.site == shaped or found.design() == Work {}.design()
  }
}

test "a site outlasts damage to its walls, and both outlast damage to a best" {
  record = json.encode(played[1].1)
  expect read_work(record.replace(`"to"`, `"t"`)) == Work { site: shaped, is_damaged: true }
  expect read_work(record.replace(`"walls"`, `"best":[],"walls"`))
    == Work { ..played[1].1, is_damaged: true }
}

test "whatever is saved reads back as it was" (last_open: Text, mounds: Map<Text, Work>) {
  saved = Saved(last_open: last_open, mounds: mounds)
  expect read_saved(json.encode(saved)) == saved
}
