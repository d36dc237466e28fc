// Keeps a choice of puzzle through a browser that's killed.
import json { Json }
import storage

// A puzzle's id, and when it was chosen, in milliseconds.
data Choice { id: Text? = none, at: Int = 0 }
Choice is Json

// Until the first choice is saved, it gives `default_id`.
pub helper kept_choice(key: Str, default_id: Text?) {
  // A kill can take the latest choice from both of these. A moment after the next page opens, it's
  // put back in `lasting`, even over one that has been made since. Nothing is put back in `recent`.
  live lasting = storage.slot(key, Choice {}, area: :unsent)
  live recent = storage.slot(key, Choice {}, shows_notice: false)

  var arrived_at = Clock.now().ms()

  // A choice that's made while this page is open is the latest, even if the clock has been set
  // back.
  pub live is_overwritten = @recent.value != @lasting.value
    and (@recent.value.at > @lasting.value.at or @recent.value.at >= @arrived_at)

  live latest = if @is_overwritten {
    @recent.value
  } else {
    @lasting.found else Choice { id: default_id }
  }

  var on_arrival = @latest

  pub live id = @latest.id

  // The choice, if it was made before this page opened and has only come since.
  pub live recovered_id = if @latest != @on_arrival and @latest.at < @arrived_at {
    @id
  } else {
    none
  }

  pub fn make(chosen: Str) {
    choice = Choice { id: chosen, at: max(Clock.now().ms(), @arrived_at) }
    @recent.set(choice)
    @lasting.set(choice)
  }

  // Without this, a second kill would lose the choice that was overwritten.
  pub fn save_again() {
    if @is_overwritten { @lasting.set(@recent.value) }
  }
}
