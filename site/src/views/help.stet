import widgets/dialog
import widgets/shortcuts
import ../state/commands

pub view Help(on.close) {
  <dialog.Dialog class="help" aria-label="How to play" on.close={on.close()}>
    <h2 tabindex="-1" autofocus>"How to play"</h2>
    <div class="halves">
      <div>
        <p>
          "Five thousand years ago, the builders of Newgrange aimed a passage at the midwinter sunrise. Now it's your turn. Each carving asks for light on certain mornings, and on no others."
        </p>
        <h3>"Building"</h3>
        <p>
          "Drag on the ground to draw a wall. Drag a wall, or one of its ends, to move it. Stone is limited, and even the shortest wall takes a meter of it. Nothing can stand on the chamber's floor or in a marsh."
        </p>
        <h3>"Light"</h3>
        <p>
          "A carving is lit when the straight line from its middle to that day's sunrise clears every wall and boulder. Block the red lines, and leave the gold ones open. The sun passes each place on the skyline twice a year, so mornings come in pairs."
        </p>
        <h3>"The way in"</h3>
        <p>
          "Someone 60 cm wide must always be able to walk into the chamber. A gap of 75 cm is always enough. People can wade through a marsh. The footprints show the way, which needn't be the way that the light comes."
        </p>
        <h3>"The year"</h3>
        <p>
          "It has 48 days, and all of them are checked whenever a wall moves. Drag round the ring, or along the sky, to watch any morning."
        </p>
      </div>
      <shortcuts.Sheet commands={commands.listed()}/>
    </div>
    <footer><button class="primary" on.click={on.close()}>"Back to the mound"</button></footer>
  </dialog.Dialog>
}
