// Reads saved progress, so that damage to one mound's record costs the others nothing.
import json { Json }
import ../rules/geometry { Segment }
import ../rules/site { Site }
import ./catalog
import ./gift { id_prefix }
import ./ground { open_ground }
import ./scores { Saved, Work }

// Progress, with its records still unread.
data Outline { last_open: Text = "", mounds: Map<Text, json.RawJson> = Map() }
Outline is Json

// This is none if there's nothing to salvage. It reads strictly, since a name that it doesn't know
// may be a garbled one that it does.
pub fn read_saved(text: Str) -> Saved? {
  json.decode_strict<Saved>(text) catch _ { return read_each_record(text) }
}

fn read_each_record(text: Str) -> Saved? {
  outline = json.decode_strict<Outline>(text) catch _ { return search_for_records(text) }
  var mounds = Map<Text, Work>()
  for id, record in outline.mounds { mounds[id] = read_work(record.text()) }
  Saved(last_open: outline.last_open, mounds: mounds)
}

fn read_work(record: Str) -> Work { sound_work(record) else damaged_work(record) }

fn sound_work(record: Str) -> Work? {
  json.decode_strict<Work>(record) catch _ { return none }
}

fn damaged_work(record: Str) -> Work {
  site = find_site(record)

  // Walls mean nothing on another site. Any of these names shows that there was one.
  has_lost_site = site is none and site_names.any(name => record.contains(name))
  Work {
    site,
    walls: if has_lost_site { [] } else { find_walls(record) else [] },
    best: find_scalar<Int>(record, "best"),
    is_damaged: true,
  }
}

const site_names = ["site", "heights", "boulders", "marshes"]

// One stray character stops the whole text from being JSON. Each record then runs from its own id
// to the next.
fn search_for_records(text: Str) -> Saved? {
  var records = List<(Text, Text)>()
  for piece in text.split('"') {
    if is_id(piece) {
      records.push((piece, ""))
    } else if not records.is_empty() {
      records[records.size - 1].1.add("{piece}\"")
    }
  }

  var mounds = Map<Text, Work>()
  for (id, rest) in records {
    record = after_colon(rest) else continue
    if sound_work(first_object(record)) is some(work) {
      mounds[id] = work
    } else if not mounds.has(id) {
      mounds[id] = damaged_work(record)
    }
  }

  if mounds.is_empty() { return none }
  Saved(last_open: find_scalar<Text>(text, "last_open") else "", mounds: mounds, is_damaged: true)
}

fn is_id(word: Str) -> Bool {
  catalog.puzzles.any(it => it.id == word) or word == open_ground.id or word.starts_with(id_prefix)
}

// Up to the brace that closes the first one.
fn first_object(text: Str) -> Str {
  var depth = 0
  for i, byte in text.bytes {
    if byte == '{' { depth += 1 }
    if byte == '}' {
      depth -= 1
      if depth == 0 { return text[..i + 1] }
    }
  }

  text
}

fn find_site(record: Str) -> Site? {
  json.decode_strict<Site>(first_object(try after_name(record, "site"))) catch _ { return none }
}

fn find_walls(record: Str) -> List<Segment>? {
  (list, some(rest)) = (try after_name(record, "walls")).cut(']') else return none

  // If another wall follows, the bracket was a stray one, and the list isn't whole.
  if rest.contains(`"from"`) { return none }
  json.try_decode<List<Segment>>("{list}]")
}

// Its end has to be there too, or a best of 350 that was cut short would be believed as 35.
fn find_scalar<T: Json + Owned>(text: Str, name: Str) -> T? {
  rest = try after_name(text, name)
  json.try_decode<T>(rest[..try rest.find_in(scalar_ends)])
}

const scalar_ends = ascii_set(",}")

fn after_name(text: Str, name: Str) -> Text? { try after_colon(try text.cut_text("\"{name}\"").1) }

fn after_colon(text: Str) -> Str? { text.trim().strip_prefix(":") }
