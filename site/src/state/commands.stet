// One table feeds the keys, the toolbar and the help, so that they can't disagree.
import widgets/shortcuts
import ../rules/chalk { is_all_built }
import ../rules/mound { Glyph }
import ../rules/snapping { grid }
import ./builder
import ./clock
import ./game
import ./hand
import ./overlay
import ./shaper

// Which way the "Shape the mound" switch has to be for a command to work.
pub type Mode = building | shaping | either

pub table Command | label: Str                    | keys: Str     | mode: Mode {
  add_wall        | "Add a wall"                  | "w"           | :building
  select_next     | "Select the next wall or end" | "n"           | :building
  left            | "Nudge left"                  | "left"        | :either
  right           | "Nudge right"                 | "right"       | :either
  up              | "Nudge up"                    | "up"          | :either
  down            | "Nudge down"                  | "down"        | :either
  far_left        | "Move left"                   | "shift+left"  | :either
  far_right       | "Move right"                  | "shift+right" | :either
  far_up          | "Move up"                     | "shift+up"    | :either
  far_down        | "Move down"                   | "shift+down"  | :either
  remove          | "Remove the wall"             | "delete"      | :building
  let_go          | "Let go"                      | "escape"      | :either
  undo            | "Undo"                        | "mod+z"       | :either
  redo            | "Redo"                        | "mod+shift+z" | :either
  clear           | "Clear all walls"             | ""            | :building
  build_chalk     | "Build the chalk"             | "c"           | :building
  previous_day    | "Previous day"                | ","           | :either
  next_day        | "Next day"                    | "."           | :either
  play            | "Play or pause the year"      | "p"           | :either
  help            | "How to play"                 | "?"           | :either
  shape           | "Shape the mound"             | "s"           | :either
  start_again     | "Start again"                 | ""            | :either
  next_feature    | "Select the next feature"     | "n"           | :shaping
  last_feature    | "Select the one before"       | "shift+n"     | :shaping
  add_boulder     | "Add a boulder"               | "b"           | :shaping
  add_marsh       | "Add a marsh"                 | "m"           | :shaping
  narrow          | "Make it narrower"            | "-"           | :shaping
  widen           | "Make it wider"               | "plus"        | :shaping
  remove_feature  | "Remove it"                   | "delete"      | :shaping
  add_spiral      | "Put back the Spiral"         | "1"           | :shaping
  add_waves       | "Put back the Waves"          | "2"           | :shaping
  add_sun         | "Put back the Sun wheel"      | "3"           | :shaping
}

pub table putting_back(glyph: Glyph) -> Command {
  :spiral => :add_spiral
  :waves  => :add_waves
  :sun    => :add_sun
}

const stride = 10 * grid

pub var shows_help = false

// The key that a Mac calls Delete is Backspace, and on most keyboards "=" is "+" without Shift.
pub live possible = (
  listed() + [
    shortcuts.Command { id: Command.remove, label: "", keys: "backspace" },
    shortcuts.Command { id: Command.remove_feature, label: "", keys: "backspace" },
    shortcuts.Command { id: Command.widen, label: "", keys: "=" },
  ]
).filter(shortcut => is_possible(shortcut.id))

pub fn listed() -> List<shortcuts.Command<Command>> {
  Command.all.map(id => shortcuts.Command { id, label: id.label, keys: id.keys })
}

pub fn is_possible(command: Command) -> Bool {
  if command.mode == if hand.is_shaping { :building } else { :shaping } { return false }
  has_selection = hand.selection is not none
  is_hill = hand.selected_feature is some(:hill(_))
  match command {
    :up | :down | :far_up | :far_down => has_selection
    :left | :right | :far_left | :far_right | :remove | :remove_feature =>
      has_selection and not is_hill
    :narrow | :widen => hand.selected_feature is some(:round(_, _))
    :let_go => has_selection or hand.is_pressed or hand.refusal is not none
    :select_next | :clear => not game.layout.walls.is_empty()
    :build_chalk => not is_all_built(game.layout.walls, overlay.chalk)
    :undo => game.history.can_undo()
    :redo => game.history.can_redo()
    :shape => game.puzzle.kind == :free
    :start_again => game.puzzle.kind == :free and not game.is_untouched
    :add_spiral => game.site.spiral is none
    :add_waves => game.site.waves is none
    :add_sun => game.site.sun is none
    :next_feature | :last_feature | :add_boulder | :add_marsh => true
    :add_wall | :previous_day | :next_day | :play | :help => true
  }
}

pub fn run(command: Command) {
  // The ring and the row of mounds use the arrow keys too, so the focus has to leave them.
  if takes_hold(command) { Window.focus("grip") }

  match command {
    :add_wall => builder.add_wall()
    :select_next => builder.select_next()
    :left => hand.nudge(-grid, 0)
    :right => hand.nudge(grid, 0)
    :up => hand.nudge(0, -grid)
    :down => hand.nudge(0, grid)
    :far_left => hand.nudge(-stride, 0)
    :far_right => hand.nudge(stride, 0)
    :far_up => hand.nudge(0, -stride)
    :far_down => hand.nudge(0, stride)
    :remove => builder.remove_selected()
    :let_go => hand.let_go()
    :undo => hand.undo_step()
    :redo => hand.redo_step()
    :clear => builder.clear_walls()
    :build_chalk => builder.build_chalk(overlay.chalk)
    :previous_day => clock.step(-1)
    :next_day => clock.step(1)
    :play => clock.toggle_playing()
    :help => {
      hand.cancel_drag()
      @shows_help = true
    }
    :shape => hand.switch(not hand.is_shaping)
    :start_again => hand.start_again()
    :next_feature => shaper.select_next()
    :last_feature => shaper.select_next(is_backward: true)
    :add_boulder => shaper.add(:boulder)
    :add_marsh => shaper.add(:marsh)
    :narrow => shaper.widen(-1)
    :widen => shaper.widen(1)
    :remove_feature => shaper.remove_selected()
    :add_spiral => shaper.put_back(:spiral)
    :add_waves => shaper.put_back(:waves)
    :add_sun => shaper.put_back(:sun)
  }
}

table takes_hold(command: Command) -> Bool {
  :add_wall or :select_next or :next_feature or :last_feature => true
  :add_boulder or :add_marsh or :add_spiral or :add_waves or :add_sun => true
  else => false
}

pub fn close_help() { @shows_help = false }
