// What's kept in the browser between visits. Sites and walls that come from here are checked before
// they're used.
import storage
import ../puzzles/salvage { read_saved }
import ../puzzles/scores { Saved, Work }
import ../puzzles/session { Session }

// Early releases saved here. It stands in until the first save, and is never written.
live early_saved = storage.slot("midwinter", Saved(), from_text: read_saved)

// In any other area, a browser that's killed can lose a minute of saves.
live saved = storage.slot("midwinter", @early_saved.value, from_text: read_saved, area: :unsent)

pub live latest = @saved.value

// Work may be missing from any mound.
pub live is_damaged = @latest.is_damaged
  or @saved.is_unreadable
  or (@saved.found is none and @early_saved.is_unreadable)

pub fn work_on(id: Str) -> Work { @saved.value.work_on(id) }

pub fn read_again() { @saved.read_again() }

pub fn remember(session: Session) { @saved.change(it => it.remember(session)) }
