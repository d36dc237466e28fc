// The bar under the plan.
import icons { Icon }
import ../rules/layout { meters }
import ../state/game
import ../state/hand

pub view Toolbar() {
  <div class="toolbar">
    <StoneGauge/>
    <div role="group" aria-label="All walls">
      <Tool
        label="Remove the wall"
        icon={icons.trash_2}
        disabled={hand.selection is none}
        on.click={hand.remove_selected()}
      />
      <Tool
        label="Undo"
        icon={icons.undo_2}
        disabled={not game.history.can_undo()}
        on.click={hand.undo_step()}
      />
      <Tool
        label="Redo"
        icon={icons.redo_2}
        disabled={not game.history.can_redo()}
        on.click={hand.redo_step()}
      />
      <Tool
        label="Clear all walls"
        icon={icons.eraser}
        disabled={game.layout.walls.is_empty()}
        on.click={hand.clear_walls()}
      />
    </div>
  </div>
}

view StoneGauge() {
  stone = hand.shown.mound.stone
  left = stone - hand.shown.stone_used()

  <div class="gauge">
    <p id="stone"><strong>{meters(left)}</strong>" of {meters(stone)} of stone left"</p>
    <div class="heap" aria-hidden="true">
      <div style.width="{100.0 * F64(left) / F64(stone)}%"></div>
    </div>
  </div>
}

view Tool(label: Str, icon: icons.Drawing, ...button) {
  <button class="ghost icon" aria-label={label} data-tip={label} ...><Icon name={icon}/></button>
}
