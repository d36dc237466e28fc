// Which puzzle opens, and why. It's the first of these that there is:
//
// 1. The one in the link.
// 2. After a reload, the one that this tab had open.
// 3. The one that was opened last, in any tab.
// 4. The one that an earlier release had open last, with the later release's word first.
//
// If there's none, or it's no longer in the row, the first mound opens. After a kill, the truth
// about 3 and 4 may only come a moment later, and `reconsider` says what's done then.
import browser
import ../puzzles/catalog { row_with }
import ../puzzles/gift { gift_with_id }
import ../puzzles/puzzle { Puzzle }
import ./early_place
import ./link
import ./place

// 1 and 2 are what this very visit asked for.
var asked_id: Text? = link.puzzle_id else id_before_reload()

// 3 and 4 are only remembered. Until a choice is saved, `opened_id` is early_place's.
live remembered_id = place.opened_id else early_place.id_in_progress

// The row has room for one, and it's the one that's asked for or else the one followed last.
pub var friends_puzzle = gift_with_id(@asked_id) else gift_with_id(place.followed_id)

var has_pressed_anything = false

pub fn first_puzzle() -> Puzzle { listed(@asked_id else @remembered_id) }

// Takes up what a kill had lost, and returns the puzzle to go to, if any. It never takes the place
// of one that was asked for, or that the player has begun on.
pub fn reconsider(open_id: Str) -> Puzzle? {
  if place.recovered_followed_id is some(id) { @friends_puzzle = gift_with_id(id) }
  wanted = listed(try place.recovered_opened_id)
  if wanted.id == open_id { return none }
  if @has_pressed_anything {
    place.remember_open(open_id)
    return none
  }

  if @asked_id is none { wanted } else { none }
}

task notice_first_press {
  await Window.wait_for(["pointerdown", "keydown", "click"])
  @has_pressed_anything = true
}

// To reload a puzzle that's already open isn't to follow its link again.
pub fn newly_followed_id() -> Text? {
  id = try link.puzzle_id
  if was_reloaded() and place.id_in_this_tab == id { none } else { id }
}

// Until there has been a link or a choice, a reload opens whatever a visit would.
fn id_before_reload() -> Text? {
  if was_reloaded() and place.opened_id is not none { place.id_in_this_tab } else { none }
}

fn was_reloaded() -> Bool {
  loads = window.performance.get_entries_by_type("navigation")
  loads.any(load => load.as<PerformanceNavigationTiming>()?.type is some(:reload))
}

fn listed(id: Str) -> Puzzle {
  row = row_with(@friends_puzzle)
  row.first_where(it => it.id == id) else row[0]
}
