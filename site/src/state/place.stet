// Which puzzle to come back to, after a reload or on a later visit.
import browser
import json { Json }
import router
import storage
import ../puzzles/gift { read_gift }
import ./progress

// These are puzzles' ids. `friend` is the one whose link was followed last.
data Place { last_open: Text? = none, friend: Text? = none }
Place is Json

// It's kept apart from progress, so that looking at a puzzle never writes over anyone's work.
live saved = storage.slot("midwinter-place", Place {}, area: :unsent)

// Each tab has its own, so a reload doesn't go to what another tab has opened.
live open_here = storage.slot<Text>("midwinter-tab", "", area: :session, shows_notice: false)

pub live last_open = @saved.value.last_open else progress.latest.last_open
pub live friend = @saved.value.friend

live code = router.query("walls")
live linked = read_gift(@code else "")?.id
pub live has_bad_link = @code is not none and @linked is none

// The id of the puzzle in the link, or of the one that this tab had open before a reload. Until
// there has been a link or a choice, a reload opens whatever a visit would.
pub fn asked_for() -> Text? {
  if @linked is not none { return @linked }
  if was_reloaded() and @saved.value.last_open is not none { @open_here.value } else { none }
}

fn was_reloaded() -> Bool {
  loads = window.performance.get_entries_by_type("navigation")
  loads.any(load => load.as<PerformanceNavigationTiming>()?.type is some(:reload))
}

// To reload a puzzle that's already open isn't to follow its link again.
pub fn remember_link() {
  id = @linked else return
  if was_reloaded() and @open_here.value == id { return }
  @saved.set(Place { last_open: id, friend: id })
}

pub fn remember_open(id: Str) { @saved.change(it => it.last_open = copy id) }

pub fn mark_tab(id: Str) {
  @open_here.set(id)

  // A link to anything else would take over the next reload.
  if @code is not none and @linked != id { router.replace("/") }
}
