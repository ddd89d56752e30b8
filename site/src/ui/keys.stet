// Keyboard shortcuts.
import widgets/shortcuts { Command }
import ./changes
import ./desk
import ./spotlight
import ./tie_list
import ./unsaved_names

type Shortcut = undo | redo | lock | reroll | tie | close

const commands: List<Command<Shortcut>> = [
  Command { id: :undo, label: "Undo", keys: "mod+z" },
  Command { id: :redo, label: "Redo", keys: "mod+shift+z" },
  Command { id: :lock, label: "Lock or unlock the chosen pupil", keys: "l" },
  Command { id: :reroll, label: "Reroll the chosen pupil", keys: "r" },
  Command { id: :tie, label: "Add a tie to the chosen pupil", keys: "t" },
  Command { id: :close, label: "Go back to the class", keys: "escape" },
]

var listener = shortcuts.Listener()

pub fn press(key: KeyEvent) {
  shortcut = @listener.press(key, commands) else return
  match (shortcut, spotlight.chosen) {
    (:undo, _) => desk.undo_change()
    (:redo, _) => desk.redo_change()
    (:lock, some(pupil)) => changes.set_locked(pupil.id, not pupil.is_locked)
    (:reroll, some(pupil)) => changes.reroll(pupil.id)
    (:tie, some(_)) => tie_list.begin_tie()
    (:close, some(pupil)) => {
      unsaved_names.drop(pupil.id)
      spotlight.clear()
    }
    else => {}
  }
}
