// The keyboard's commands, which the help lists too.
import page
import widgets/shortcuts { Command, Keys }
import ../rules/ticks
import ./playback
import ./selection
import ./sheets
import ./studio

pub table Action | keys: Keys    | label: Str {
  play           | "space"       | "Play or pause"
  previous       | "["           | "Select the previous trial"
  next           | "]"           | "Select the next trial"
  earlier        | ","           | "Move the trial 0.1 s earlier"
  later          | "."           | "Move the trial 0.1 s later"
  much_earlier   | "<"           | "Move the trial 1 s earlier"
  much_later     | ">"           | "Move the trial 1 s later"
  lock           | "l"           | "Lock or unlock the trial"
  remove         | "delete"      | "Delete the trial"
  deselect       | "escape"      | "Select nothing"
  undo           | "mod+z"       | "Undo"
  redo           | "mod+shift+z" | "Redo"
  help           | "?"           | "Show this help"
}

pub const all: List<Command<Action>> =
  Action.all.map(it => Command { id: it, label: it.label, keys: it.keys })

// A Mac's Delete key is Backspace.
const aliases: List<Command<Action>> = [
  Command { id: :remove, label: Action.remove.label, keys: "backspace" },
]

var listener = shortcuts.Listener()

pub fn press(key: KeyEvent) {
  // The space bar is how a keyboard presses whichever control has the focus.
  if key.key == " " and page.exists("button:focus:not(.clip), input[type=checkbox]:focus") {
    return
  }

  if @listener.press(key, all + aliases) is some(action) { run(action) }
}

fn run(action: Action) {
  match action {
    :play => playback.toggle()
    :previous => selection.select_along(-1)
    :next => selection.select_along(1)
    :earlier => selection.nudge(-1)
    :later => selection.nudge(1)
    :much_earlier => selection.nudge(-ticks.per_second)
    :much_later => selection.nudge(ticks.per_second)
    :lock => selection.toggle_lock()
    :remove => selection.remove()
    :deselect => selection.select(none)
    :undo => studio.undo()
    :redo => studio.redo()
    :help => sheets.open(:help)
  }
}
