// The keyboard shortcuts, and the two dialogs that can be opened at any time.
import widgets/shortcuts { Command }
import ./game

pub type Action = mail | assist | undo | redo | help
pub type Sheet = help | album

pub const all: List<Command<Action>> = [
  Command { id: Action.mail, label: "Mail it, or skip", keys: "m" },
  Command { id: Action.assist, label: "Assist", keys: "a" },
  Command { id: Action.undo, label: "Undo", keys: "mod+z" },
  Command { id: Action.redo, label: "Redo", keys: "mod+shift+z" },
  Command { id: Action.help, label: "How to play", keys: "?" },
]

pub var sheet: Sheet? = none
var listener = shortcuts.Listener()

pub fn show(sheet: Sheet?) { @sheet = sheet }

pub fn press(event: KeyEvent) {
  chosen = @listener.press(event, all) else return
  match chosen {
    :mail => game.mail_or_skip()
    :assist => game.ask_clerk()
    :undo => game.step_back()
    :redo => game.step_forward()
    :help => show(:help)
  }
}
