// The row of mounds to choose from.
import icons { Icon }
import widgets/tabs
import ../state/game
import ../state/journey
import ../state/progress

pub view MoundTabs() {
  <tabs.Tabs
    id="mounds"
    class="mounds"
    aria-label="Mounds"
    items={List.filled_by(game.puzzles.size, i => i)}
    selected={game.number}
    on.select={journey.visit(value)}
  >
    view label(number) { <Seal number={number}/> }
  </tabs.Tabs>
}

view Seal(number: Int) {
  puzzle = game.puzzles[number]
  standing = puzzle.standing(progress.work_on(puzzle.id).best)

  <span
    class="seal is-{standing.name}"
    role="img"
    aria-label="{puzzle.title}{standing.suffix}"
    data-tip={puzzle.title}
  >
    match puzzle.kind {
      :numbered => "{number + 1}"
      :free => <Icon name={icons.pencil}/>
      :gift => <Icon name={icons.gift}/>
    }
    if standing == :starred { <Icon class="star" name={icons.star}/> }
  </span>
}
