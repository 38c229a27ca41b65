// What the toolbar and the keyboard can ask for, and which dialog that has opened.
import widgets/shortcuts { Command }
import ./edits
import ./lookup

pub type Action = look_up | next_problem | tidy | undo | redo | help
pub type Dialog = tidy | help

pub const all = [
  Command { id: Action.look_up, label: "Look up an address", keys: "mod+k" },
  Command { id: Action.next_problem, label: "Next problem", keys: "n" },
  Command { id: Action.tidy, label: "Tidy", keys: "t" },
  Command { id: Action.undo, label: "Undo", keys: "mod+z" },
  Command { id: Action.redo, label: "Redo", keys: "mod+shift+z" },
  Command { id: Action.help, label: "Help", keys: "?" },
]

pub var dialog: Dialog? = none
var listener = shortcuts.Listener()

pub fn run(chosen: Action) {
  match chosen {
    :look_up => Window.focus("address")
    :next_problem => lookup.go_to_next_problem()
    :tidy => @dialog = :tidy
    :undo => edits.undo()
    :redo => edits.redo()
    :help => @dialog = :help
  }
}

pub fn press(key: KeyEvent) {
  if @listener.press(key, all) is some(chosen) { run(chosen) }
}

pub fn close_dialog() { @dialog = none }
