// On the plan and on the ring, only the pointer that began a gesture can go on with it.
import ../state/stillness

pub helper first_pointer() {
  var id: Int? = none

  // Returns whether this press begins a gesture. The page then holds still until it lifts.
  pub fn begins(event: PointerEvent) -> Bool {
    is_second_pointer = @id is not none and not owns(event)
    if event.button != 0 or is_second_pointer { return false }
    @id = event.id
    stillness.freeze_until_lifted(event.id)
    true
  }

  pub fn owns(event: PointerEvent) -> Bool { @id == event.id }

  // Returns whether this pointer's lifting ends the gesture.
  pub fn ends(event: PointerEvent) -> Bool {
    if not owns(event) { return false }
    @id = none
    true
  }
}
