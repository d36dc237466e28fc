// The link to a friend's puzzle, if the address has one.
import router
import widgets/toasts
import ../puzzles/gift { read_gift }

live code = router.query("walls")
pub live puzzle_id = read_gift(@code else "")?.id

pub fn warn_if_bad() {
  if @code is not none and @puzzle_id is none {
    toasts.show(
      "That link doesn't hold a puzzle. It may have been cut short.",
      kind: :warning,
      duration: 10s,
    )
  }
}

// A link to anything but what's open would take over the next reload.
pub fn drop_unless_to(open_id: Str) {
  if @code is not none and @puzzle_id != open_id { router.replace("/") }
}
