// Where earlier releases kept the player's place. It's still read, and never written.
import json { Json }
import storage
import ./progress

// At first, the puzzle that was open was kept with the progress.
pub live id_in_progress = progress.latest.last_open

// Later, it had a key of its own, together with the friend's puzzle.
data EarlyPlace { last_open: Text? = none, friend: Text? = none }
EarlyPlace is Json
live saved = storage.slot("midwinter-place", EarlyPlace {}, area: :unsent)

pub live opened_id = @saved.value.last_open
pub live followed_id = @saved.value.friend
