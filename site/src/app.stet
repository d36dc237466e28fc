import ./paint/scene { Scene }
import ./state/clock
import ./state/game
import ./views/almanac { Almanac }
import ./views/plan { Plan }

view Page() {
  <div class="page dark">
    <header><h1>"A Passage for Midwinter"</h1></header>
    <main>
      <hgroup class="story"><h2>{game.puzzle.title}</h2><p>{game.puzzle.story}</p></hgroup>
      <div class="site">
        <Plan
          scene={Scene {
            mound: game.layout.mound,
            walls: game.layout.walls,
            calendar: game.calendar,
            time: clock.time,
          }}
        />
      </div>
      <Almanac/>
    </main>
  </div>
}
