// Which puzzle to come back to, after a reload or on a later visit.
import browser
import json { Json }
import router
import storage
import ../puzzles/gift { read_gift }
import ./choice { kept_choice }
import ./progress

// Earlier releases saved these two ids together. They're never written now.
data Place { last_open: Text? = none, friend: Text? = none }
Place is Json
live earlier = storage.slot("midwinter-place", Place {}, area: :unsent)

// These are kept apart from progress, so that looking at a puzzle never writes over anyone's work.
// They're apart from each other too, since what a kill took may not come back to a key that has
// been written since.
live opened = kept_choice("midwinter-opened", @earlier.value.last_open)
live followed = kept_choice("midwinter-followed", @earlier.value.friend)

// Each tab has its own, so a reload doesn't go to what another tab has opened.
live open_here = storage.slot<Text>("midwinter-tab", "", area: :session, shows_notice: false)

// These are puzzles' ids. `friend` is the one whose link was followed last.
pub live last_open = @opened.id else progress.latest.last_open
pub live friend = @followed.id

// The same two, if a kill had taken them, and they only came back after this page opened.
pub live recovered_open = @opened.recovered
pub live recovered_friend = @followed.recovered

live code = router.query("walls")
live linked = read_gift(@code else "")?.id
pub live has_bad_link = @code is not none and @linked is none

// The id of the puzzle in the link, or of the one that this tab had open before a reload. Until
// there has been a link or a choice, a reload opens whatever a visit would.
pub var asked_for: Text? = if @linked is not none {
  @linked
} else if was_reloaded() and @opened.id is not none {
  @open_here.value
} else {
  none
}

fn was_reloaded() -> Bool {
  loads = window.performance.get_entries_by_type("navigation")
  loads.any(load => load.as<PerformanceNavigationTiming>()?.type is some(:reload))
}

// To reload a puzzle that's already open isn't to follow its link again.
pub fn remember_link() {
  id = @linked else return
  if was_reloaded() and @open_here.value == id { return }
  @followed.make(id)
  @opened.make(id)
}

pub fn remember_open(id: Str) { @opened.make(id) }

pub fn remember_again() {
  @followed.save_again()
  @opened.save_again()
}

task keep_newer_choices {
  restart on @followed.is_overwritten, @opened.is_overwritten

  remember_again()
}

pub fn mark_tab(id: Str) {
  @open_here.set(id)

  // A link to anything else would take over the next reload.
  if @code is not none and @linked != id { router.replace("/") }
}
