import widgets/tooltips
import ./state/game
import ./views/almanac { Almanac }
import ./views/plan { Plan }
import ./views/toolbar { Toolbar }

view Page() {
  <div class="page dark">
    <header><h1>"A Passage for Midwinter"</h1></header>
    <main>
      <hgroup class="story"><h2>{game.puzzle.title}</h2><p>{game.puzzle.story}</p></hgroup>
      <div class="site"><Plan/><Toolbar/></div>
      <Almanac/>
    </main>
    <tooltips.Tooltips/>
  </div>
}
