// The words on the plan.
import ../rules/wording { measurements }
import ../state/game
import ../state/hand
import ../state/overlay
import ../state/progress

type Tone = refusal | shaping | loss | triumph | advice
data Words { tone: Tone, text: Text }

// There's room for one line. An answer to the hand comes first, since it's gone as soon as the hand
// lets go. Lost work is told nowhere else, so that comes before how things stand, which the rest of
// the page shows too. Advice is for when there's nothing else to say.
live words = answer_to_hand() else lost_work() else how_things_stand() else advice()

pub view Caption() {
  <div class="caption" class.over-knobs={hand.is_shaping} role="status">
    if @words is some(words) { <p class={words.tone.name}>{words.text}</p> }
  </div>
}

// What's refused is usually selected too, and the refusal is the news.
fn answer_to_hand() -> Words? {
  if hand.refusal is some(why) { return Words { tone: :refusal, text: why.message() } }
  Words { tone: :shaping, text: measurements(hand.site, try hand.selected_feature) else "" }
}

// A loss on this very mound says more than one that could be anywhere.
fn lost_work() -> Words? {
  text = if game.has_lost_work {
    "Saved work on this mound was damaged, and was left out."
  } else if progress.is_damaged {
    "Your saved work was damaged, and what couldn't be read was left out."
  } else {
    return none
  }

  Words { tone: :loss, text }
}

// These can't both hold, since there's nothing to win on open ground.
fn how_things_stand() -> Words? {
  if hand.is_shaping {
    Words { tone: :shaping, text: "Shaping. Drag anything that's ringed in blue." }
  } else if overlay.is_won {
    Words { tone: :triumph, text: "Light on the chosen mornings, and on no others." }
  } else {
    none
  }
}

// The player has asked for the chalk, so it comes before the first lesson.
fn advice() -> Words? {
  text = if not overlay.hints.is_empty() {
    "The chalk shows where a wall could stand."
  } else if game.number == 0 and hand.shown.walls.is_empty() {
    "Drag on the ground to draw a wall. Block the red lines, and spare the gold."
  } else if game.puzzle.kind == :free {
    "Building. Drag on the ground to draw a wall."
  } else {
    return none
  }

  Words { tone: :advice, text }
}
