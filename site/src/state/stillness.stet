// Holds the page still while a pointer is down on the plan or the ring.
import browser

// A scroll bar that came or went would move the page sideways, and if the page got shorter, it
// could be scrolled back.
pub data PageSize { can_scroll: Bool, height: F64 }

var pointers: List<Int> = []
pub var frozen: PageSize? = none

pub fn freeze_until_lifted(pointer: Int) {
  @pointers.push(pointer)
  if @frozen is none {
    root = document.document_element

    // On a zoomed page, the two widths can be rounded differently.
    has_bar = window.inner_width - F64(root.client_width) > 1.0
    @frozen = PageSize {
      can_scroll: has_bar or root.scroll_height > root.client_height,
      height: root.get_bounding_client_rect().height,
    }
  }
}

fn lift(pointer: Int) {
  @pointers.retain(other => other != pointer)
  if @pointers.is_empty() { @frozen = none }
}

task hear_pointers_lift {
  window.on_pointerup(event => lift(event.pointer_id))
  window.on_pointercancel(event => lift(event.pointer_id))

  // A button that's let go over a menu is never reported.
  window.on_pointermove(event => if event.buttons == 0 { lift(event.pointer_id) })
}

task stop_scrolling {
  run while @frozen is not none

  window.on_wheel(event => event.prevent_default(), passive: false)

  // Any other scroll, such as a key's, is taken back.
  (left, top) = (window.scroll_x, window.scroll_y)
  window.on_scroll(_ => window.scroll_to(left, top))
}
