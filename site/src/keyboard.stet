// Playing by the keyboard.
import widgets/shortcuts { Command }
import ./board
import ./game
import ./town { Cell }

pub type Shortcut = undo | redo | hint | pick(index: Int)

const tool_keys = ["1", "2", "3", "4", "5", "6", "7", "8", "9", "0"]

var listener = shortcuts.Listener()

pub live commands = List.filled_by(board.toolbox.size, index => tool_command(index)) + [
  Command { id: Shortcut.undo, label: "Undo", keys: "mod+z" },
  Command { id: Shortcut.redo, label: "Redo", keys: "mod+shift+z" },
  Command { id: Shortcut.hint, label: "Hint", keys: "h" },
]

fn tool_command(index: Int) -> Command<Shortcut> {
  tool = board.toolbox[index]
  keys = match tool {
    :build(_) => tool_keys[index]
    :shore => "s"
    :erase => "x"
  }

  Command { id: :pick(index), label: tool.label(), keys }
}

pub fn press_anywhere(event: KeyEvent) {
  shortcut = @listener.press(event, @commands) else return
  match shortcut {
    :undo => board.play(:undo)
    :redo => board.play(:redo)
    :hint => game.ask_for_hint()
    :pick(index) => game.pick(board.toolbox[index])
  }
}

// These keys have other jobs elsewhere on the page, so they only work while the town has the focus.
pub fn press_in_town(event: KeyEvent) {
  match event.key {
    "ArrowLeft" => move_cursor(-1, 0)
    "ArrowRight" => move_cursor(1, 0)
    "ArrowUp" => move_cursor(0, 1)
    "ArrowDown" => move_cursor(0, -1)
    "Enter" | " " => board.use_tool(board.tool)
    "Delete" | "Backspace" => board.use_tool(:erase)
    else => return
  }

  event.prevent_default()
}

fn move_cursor(columns: Int, stories: Int) {
  next = match board.cursor {
    some(cell) => Cell { column: cell.column + columns, story: cell.story + stories }
    none => Cell { column: 0, story: 0 }
  }

  if board.town.contains(next) { game.point_at(next) }
}
