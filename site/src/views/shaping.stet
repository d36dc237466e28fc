// Open ground's own bar: the switch, and what can be added to the site.
import icons { Icon }
import ../rules/site { glyphs }
import ../rules/wording { glyph_name }
import ../state/commands { Command, is_possible, putting_back, run }
import ../state/hand

pub view ShapingBar() {
  <div class="shaping">
    <label class.on={hand.is_shaping}>
      <input type="checkbox" role="switch" checked={hand.is_shaping} on.change={run(:shape)}/>
      {Command.shape.label}
    </label>
    if hand.is_shaping {
      <div class="additions" role="group" aria-label="Add to the site">
        <Addition command={:add_boulder} name="Boulder"/>
        <Addition command={:add_marsh} name="Marsh"/>
        for glyph in glyphs {
          if is_possible(putting_back(glyph)) {
            <Addition command={putting_back(glyph)} name={glyph_name(glyph)}/>
          }
        }
      </div>
    }
    <button
      class="ghost small restart"
      disabled={not is_possible(:start_again)}
      on.click={run(:start_again)}
    >
      <Icon name={icons.rotate_ccw}/>{Command.start_again.label}
    </button>
  </div>
}

view Addition(command: Command, name: Str) {
  <button class="small" aria-label={command.label} data-tip={command.label} on.click={run(command)}>
    <Icon name={icons.plus}/>{name}
  </button>
}
