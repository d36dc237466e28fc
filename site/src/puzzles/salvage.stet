// Reads saved progress.
import json
import ./scores { Saved }

pub fn read_saved(text: Str) -> Saved? { json.try_decode<Saved>(text) }
