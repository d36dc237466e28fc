// The row of mounds to choose from.
import icons { Icon }
import widgets/tabs
import ../puzzles/catalog { puzzles }
import ../state/game
import ../state/journey
import ../state/progress

pub view MoundTabs() {
  <tabs.Tabs
    id="mounds"
    class="mounds"
    aria-label="Mounds"
    items={List.filled_by(puzzles.size, i => i)}
    selected={game.number}
    on.select={journey.visit(value)}
  >
    view label(number) { <Seal number={number}/> }
  </tabs.Tabs>
}

view Seal(number: Int) {
  puzzle = puzzles[number]
  standing = puzzle.standing(progress.work_on(puzzle.id).best)

  <span
    class="seal is-{standing.name}"
    role="img"
    aria-label="{puzzle.title}{standing.suffix}"
    data-tip={puzzle.title}
  >
    "{number + 1}"
    if standing == :starred { <Icon class="star" name={icons.star}/> }
  </span>
}
