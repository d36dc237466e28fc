// One table feeds the keys, the toolbar and the help, so that they can't disagree.
import widgets/shortcuts
import ../rules/sketch { grid }
import ./clock
import ./game
import ./hand

pub table Command | label: Str                    | keys: Str {
  add_wall        | "Add a wall"                  | "w"
  select_next     | "Select the next wall or end" | "n"
  left            | "Nudge left"                  | "left"
  right           | "Nudge right"                 | "right"
  up              | "Nudge up"                    | "up"
  down            | "Nudge down"                  | "down"
  far_left        | "Move left"                   | "shift+left"
  far_right       | "Move right"                  | "shift+right"
  far_up          | "Move up"                     | "shift+up"
  far_down        | "Move down"                   | "shift+down"
  remove          | "Remove the wall"             | "delete"
  let_go          | "Let go of the wall"          | "escape"
  undo            | "Undo"                        | "mod+z"
  redo            | "Redo"                        | "mod+shift+z"
  clear           | "Clear all walls"             | ""
  previous_day    | "Previous day"                | ","
  next_day        | "Next day"                    | "."
  play            | "Play or pause the year"      | "p"
  help            | "How to play"                 | "?"
}

const stride = 10 * grid

pub var shows_help = false

// The key that a Mac calls Delete is Backspace, so both remove a wall.
pub live possible = (
  listed() + [shortcuts.Command { id: Command.remove, label: "", keys: "backspace" }]
).filter(shortcut => is_possible(shortcut.id))

pub fn listed() -> List<shortcuts.Command<Command>> {
  Command.all.map(id => shortcuts.Command { id, label: id.label, keys: id.keys })
}

pub fn is_possible(command: Command) -> Bool {
  match command {
    :left | :right | :up | :down | :far_left | :far_right | :far_up | :far_down | :remove =>
      hand.selection is not none
    :let_go => hand.selection is not none or hand.is_dragging or hand.refusal is not none
    :select_next | :clear => not game.layout.walls.is_empty()
    :undo => game.history.can_undo()
    :redo => game.history.can_redo()
    :add_wall | :previous_day | :next_day | :play | :help => true
  }
}

pub fn run(command: Command) {
  // The ring and the row of mounds use the arrow keys too, so the focus has to leave them.
  if command is :add_wall | :select_next { Window.focus("grip") }

  match command {
    :add_wall => hand.add_wall()
    :select_next => hand.select_next()
    :left => hand.nudge(-grid, 0)
    :right => hand.nudge(grid, 0)
    :up => hand.nudge(0, -grid)
    :down => hand.nudge(0, grid)
    :far_left => hand.nudge(-stride, 0)
    :far_right => hand.nudge(stride, 0)
    :far_up => hand.nudge(0, -stride)
    :far_down => hand.nudge(0, stride)
    :remove => hand.remove_selected()
    :let_go => hand.let_go_of_everything()
    :undo => hand.undo_step()
    :redo => hand.redo_step()
    :clear => hand.clear_walls()
    :previous_day => clock.step(-1)
    :next_day => clock.step(1)
    :play => clock.toggle_playing()
    :help => {
      hand.cancel_drag()
      @shows_help = true
    }
  }
}

pub fn close_help() { @shows_help = false }
