import ./paint/scene { Scene }
import ./puzzles/catalog { puzzles }
import ./rules/light { survey }
import ./views/plan { Plan }

view Page() {
  mound = puzzles[0].mound

  <main>
    <h1>"A Passage for Midwinter"</h1>
    <Plan scene={Scene { mound, walls: [], calendar: survey(mound, []), time: 0.0 }}/>
  </main>
}
