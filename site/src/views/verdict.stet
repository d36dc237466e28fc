// How things stand, and what to do next.
import icons { Icon }
import ../puzzles/catalog
import ../rules/wording { faults, meters }
import ../state/commands { Command, is_possible, run }
import ../state/game
import ../state/hand
import ../state/journey
import ../state/overlay
import ../state/progress

pub view Verdict() {
  has_chalk = not overlay.chalk.is_empty()

  <VerdictBox is_won={overlay.is_won} has_chalk={has_chalk}>
    <p role="status">
      if overlay.is_won {
        <strong>"The passage is true."</strong>
      } else {
        <strong>{faults(hand.calendar)}</strong>
      }
      <small>{about_the_star()}</small>
    </p>
    if has_chalk {
      <button disabled={not is_possible(:build_chalk)} on.click={run(:build_chalk)}>
        {Command.build_chalk.label}
      </button>
    }
    if not overlay.is_won {
      <button
        disabled={overlay.hints.size == game.puzzle.solution.size}
        on.click={overlay.show_hint()}
      >
        <Icon name={icons.lightbulb}/>"Hint"
      </button>
    } else if game.puzzle.kind == :gift {
      <button class="primary" on.click={journey.visit(catalog.puzzles.size)}>
        "Make your own"
      </button>
    } else {
      <button class="primary" on.click={journey.visit(game.number + 1)}>
        "Next mound"<Icon name={icons.arrow_right}/>
      </button>
    }
  </VerdictBox>
}

// It holds a paragraph, and then buttons.
pub view VerdictBox(children: view(), is_won: Bool = false, has_chalk: Bool = false) {
  <div class="verdict" class.won={is_won} class.chalked={has_chalk}>children()</div>
}

fn about_the_star() -> Text {
  goal = meters(game.puzzle.thrifty)
  best =
    progress.work_on(game.puzzle.id).best else return "Use {goal} of stone or less to earn a star."
  if game.puzzle.standing(best) == :starred {
    return "You earned the star, with {meters(best)} of stone."
  }

  "Your best is {meters(best)}. A star takes {goal} or less."
}
