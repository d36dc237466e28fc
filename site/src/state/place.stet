// What's saved of where the player has been. opening.stet decides what to make of it.
import storage
import ./choice { kept_choice }
import ./early_place
import ./link

// These are kept apart from progress, so that looking at a puzzle never writes over anyone's work.
// They're apart from each other too, since what a kill took may not come back to a key that has
// been written since.
live opened = kept_choice("midwinter-opened", early_place.opened_id)
live followed = kept_choice("midwinter-followed", early_place.followed_id)

// Each tab has its own, so a reload doesn't go to what another tab has opened.
live open_here = storage.slot<Text>("midwinter-tab", "", area: :session, shows_notice: false)

// The puzzle that was opened last in any tab, and the one whose link was followed last.
pub live opened_id = @opened.id
pub live followed_id = @followed.id

// The same two, if a kill had taken them, and they only came back after this page opened.
pub live recovered_opened_id = @opened.recovered_id
pub live recovered_followed_id = @followed.recovered_id

pub live id_in_this_tab = @open_here.value

pub fn remember_link(id: Str) {
  @followed.make(id)
  @opened.make(id)
}

pub fn remember_open(id: Str) { @opened.make(id) }

pub fn remember_again() {
  @followed.save_again()
  @opened.save_again()
}

task keep_newer_choices {
  restart on @followed.is_overwritten, @opened.is_overwritten

  remember_again()
}

// The tab and its address both say what a reload should open.
pub fn mark_tab(id: Str) {
  @open_here.set(id)
  link.drop_unless_to(id)
}
