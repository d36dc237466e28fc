// The bar under the plan.
import icons { Icon }
import ../rules/wall_grip { WallGrip }
import ../rules/wording { feature_name, meters }
import ../state/commands { Command, is_possible, run }
import ../state/game
import ../state/hand

pub view Toolbar() {
  selector = if hand.is_shaping { Command.next_feature } else { Command.select_next }

  <div class="toolbar">
    <StoneGauge/>
    <div
      class="one"
      role="group"
      aria-label={if hand.is_shaping { "One feature" } else { "One wall" }}
    >
      if not hand.is_shaping { <Tool command={:add_wall} icon={icons.plus}/> }
      <button
        id="grip"
        class="ghost small"
        data-tip={selector.label}
        data-tip-keys="N"
        disabled={not is_possible(selector)}
        on.click={run(selector)}
      >
        if hand.is_shaping {
          {hand.selected_feature.map(feature_name) else "Select a feature"}
        } else {
          {grip_name(hand.selected_wall)}
        }
      </button>
      <Tool command={:left} icon={icons.arrow_left}/>
      <Tool command={:up} icon={icons.arrow_up}/>
      <Tool command={:down} icon={icons.arrow_down}/>
      <Tool command={:right} icon={icons.arrow_right}/>
      if hand.is_shaping {
        <Tool command={:narrow} icon={icons.minimize_2}/>
        <Tool command={:widen} icon={icons.maximize_2}/>
      }
      <Tool command={if hand.is_shaping { :remove_feature } else { :remove }} icon={icons.trash_2}/>
    </div>
    <div role="group" aria-label="All walls">
      <Tool command={:undo} icon={icons.undo_2}/>
      <Tool command={:redo} icon={icons.redo_2}/>
      <Tool command={:clear} icon={icons.eraser}/>
    </div>
  </div>
}

view StoneGauge() {
  stone = hand.shown.mound.stone
  left = stone - hand.shown.stone_used()

  <div class="gauge">
    <p id="stone"><strong>{meters(left)}</strong>" of {meters(stone)} of stone left"</p>
    <div class="heap" aria-hidden="true">
      <div style.width="{100.0 * F64(left) / F64(stone)}%"></div>
    </div>
  </div>
}

view Tool(command: Command, icon: icons.Drawing) {
  <button
    class="ghost icon"
    aria-label={command.label}
    data-tip={command.label}
    disabled={not is_possible(command)}
    on.click={run(command)}
  >
    <Icon name={icon}/>
  </button>
}

fn grip_name(selection: WallGrip?) -> Text {
  grip = selection else return "Select a wall"
  match grip.part {
    :whole => "Wall {grip.wall + 1}"
    :start => "Wall {grip.wall + 1}, end A"
    :finish => "Wall {grip.wall + 1}, end B"
  }
}
