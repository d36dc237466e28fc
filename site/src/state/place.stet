// Which puzzle to come back to, after a reload or on a later visit.
import browser
import json { Json }
import router
import storage
import ../puzzles/gift { read_gift }
import ./progress

// These are puzzles' ids. `friend` is the one whose link was followed last.
data Place { last_open: Text? = none, friend: Text? = none }
Place is Json

// This goes in the state of the tab's history, which outlasts a reload, whatever other tabs open.
data Mark { puzzle: Text }
Mark is Json

// It's kept apart from progress, so that looking at a puzzle never writes over anyone's work.
live saved = storage.slot("midwinter-place", Place {}, area: :unsent)

pub live last_open = @saved.value.last_open else progress.latest.last_open
pub live friend = @saved.value.friend

// The address is read once, since `mark_tab` takes the link out of it.
var code = router.query("walls")
live linked = read_gift(@code else "")?.id

pub live has_bad_link = @code is not none and @linked is none

// The id of the puzzle in the link, or of the one that this tab had open before a reload.
pub fn asked_for() -> Text? { @linked else json.try_decode<Mark>(history_state())?.puzzle }

pub fn mark_tab(id: Str) {
  // The router has members of its own in the state.
  state = json.merged(history_state(), json.encode(Mark { puzzle: id }))

  // A link that stayed in the address would be followed again at each reload.
  window.history.replace_state(JsValue.of_json(state), "", window.location.pathname)
}

fn history_state() -> Text { window.history.state?.as_json() else "\{}" }

pub fn remember_link() {
  if @linked is some(id) { @saved.set(Place { last_open: id, friend: id }) }
}

pub fn remember_open(id: Str) { @saved.change(it => it.last_open = copy id) }
