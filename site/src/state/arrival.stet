// What the page does by itself as it opens.
import browser
import ./clock
import ./game
import ./journey
import ./link
import ./opening
import ./place

task arrive {
  clock.go_to(game.puzzle.first_morning())
  if opening.newly_followed_id() is some(id) { place.remember_link(id) }

  // This comes first, since marking the tab takes a bad link out of the address.
  link.warn_if_bad()
  place.mark_tab(game.puzzle.id)

  // Back can bring this page out of the browser's cache, after a later one has marked the tab.
  window.on_pageshow(_ => place.mark_tab(game.puzzle.id))
}

// After a kill, the page may open before it knows where the player had got to.
task take_up_recovered_place {
  restart on place.recovered_opened_id, place.recovered_followed_id

  if opening.reconsider(game.puzzle.id) is some(wanted) { journey.go_to(wanted) }
}
