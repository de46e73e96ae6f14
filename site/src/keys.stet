// The page's keyboard shortcuts.
import widgets/shortcuts { Command }
import ./editor
import ./playback

pub type Shortcut = undo | redo | play

const history_commands: List<Command<Shortcut>> = [
  Command { id: Shortcut.undo, label: "Undo", keys: "mod+z" },
  Command { id: Shortcut.redo, label: "Redo", keys: "mod+shift+z" },
]

const commands =
  history_commands + [Command { id: Shortcut.play, label: "Play or pause", keys: "p" }]

var listener = shortcuts.Listener()

pub fn press(key: KeyEvent) {
  if @listener.press(key, commands) is some(shortcut) { run(shortcut) }
}

// `press` leaves these two to a text field, where the browser would undo just the text. A field
// takes them from the browser with this.
pub fn take_undo_or_redo(key: KeyEvent) -> Shortcut? {
  @listener.press(KeyEvent { ..key, in_text_field: false }, history_commands)
}

pub fn run(shortcut: Shortcut) {
  match shortcut {
    :undo => editor.step_back()
    :redo => editor.step_forward()
    :play => playback.toggle()
  }
}
