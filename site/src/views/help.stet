import widgets/dialog
import widgets/shortcuts
import ../state/commands

pub view Help(on.close) {
  <dialog.Dialog class="help" aria-label="How to play" on.close={on.close()}>
    <h2 tabindex="-1" autofocus>"How to play"</h2>
    <div class="halves">
      <div>
        <p>
          "Five thousand years ago, the builders of Newgrange aimed a passage at the midwinter sunrise. Now it's your turn. Each carving asks for light on certain mornings, and on no others."
        </p>
        <h3>"Building"</h3>
        <p>
          "Drag on the ground to draw a wall. Drag a wall, or one of its ends, to move it. Stone is limited, and even the shortest wall takes a meter of it. Nothing can stand on the chamber's floor or in a marsh."
        </p>
        <p>
          "A press takes the nearest wall within its reach. On a phone that's about 90 cm, so a new wall can't begin any closer to another. Draw it from its other end, or draw it further off and then drag or nudge it into place."
        </p>
        <h3>"Light"</h3>
        <p>
          "A carving is lit when the straight line from its middle to that day's sunrise clears every wall and boulder. Block the red lines, and leave the gold ones open. The sun passes each place on the skyline twice a year, so mornings come in pairs."
        </p>
        <h3>"The way in"</h3>
        <p>
          "Someone 60 cm wide must always be able to walk into the chamber. A gap of 75 cm is always enough. People can wade through a marsh. The footprints show the way, which needn't be the way that the light comes."
        </p>
        <h3>"The year"</h3>
        <p>
          "It has 48 days, and all of them are checked whenever a wall moves. Drag round the ring, or along the sky, to watch any morning."
        </p>
        <h3>"Hints"</h3>
        <p>
          "Hint chalks a wall on the ground. “Build the chalk”, or the C key, builds all that's been chalked so far. If you've traced a mark to within 30 cm at each end, that wall is moved onto it. Your other walls stay where they are, so you may have to remove one to free its stone."
        </p>
        <h3>"Shaping the mound"</h3>
        <p>
          "On open ground, turn on “Shape the mound” to work on the site while the walls stay put. Drag anything that's ringed in blue, or select it and nudge it. A boulder or a marsh that's selected has a knob for its width, and the knobs on the skyline raise and lower the hills. The buttons under the plan add things and remove them."
        </p>
        <p>
          "The chamber keeps one to three carvings, within 185 cm of its middle and at least 70 cm apart. There can be 12 boulders, 60 to 200 cm across, and 8 marshes, 120 to 500 cm across, all in the field and off the floor. A marsh can't touch a wall, and nothing can close the way in. Hills are up to 220 cm high."
        </p>
        <p>
          "Undo takes back shaping and building alike. “Start again” brings back the first site, with no walls. When you share, your friend gets the site too."
        </p>
      </div>
      <div>
        <shortcuts.Sheet commands={commands.listed().filter(it => it.id.mode != :shaping)}/>
        <h3>"While shaping"</h3>
        <shortcuts.Sheet commands={commands.listed().filter(it => it.id.mode == :shaping)}/>
      </div>
    </div>
    <footer><button class="primary" on.click={on.close()}>"Back to the mound"</button></footer>
  </dialog.Dialog>
}
