// The keyboard's shortcuts.
import widgets/shortcuts { Command }
import ./album
import ./stepper

pub type Action = play | back | forward | previous | next | finish | undo | redo

const stepping: List<Command<Action>> = [
  Command { id: :play, label: "Play or pause", keys: "p" },
  Command { id: :back, label: "Step back", keys: "left" },
  Command { id: :forward, label: "Step forward", keys: "right" },
  Command { id: :previous, label: "Previous picture", keys: "shift+left" },
  Command { id: :next, label: "Next picture", keys: "shift+right" },
  Command { id: :finish, label: "Skip to the result", keys: "r" },
]

const undoing: List<Command<Action>> = [
  Command { id: :undo, label: "Undo", keys: "mod+z" },
  Command { id: :redo, label: "Redo", keys: "mod+shift+z" },
]

pub const all = stepping + undoing

var listener = shortcuts.Listener()

pub fn press(key: KeyEvent) {
  if @listener.press(key, stepping) is some(chosen) { run(chosen) } else { undo_or_redo(key) }
}

pub fn undo_or_redo(key: KeyEvent) {
  if undo_action(key) is some(chosen) { run(chosen) }
}

// Undo or Redo, if that's what this key is for. It's then kept from the browser, even in a text
// field, because the browser's own Undo takes back the last typing in any field, entered or not.
pub fn undo_action(key: KeyEvent) -> Action? {
  @listener.press(KeyEvent { ..key, in_text_field: false }, undoing)
}

pub fn run(chosen: Action) {
  match chosen {
    :play => stepper.play_or_pause()
    :back => stepper.step_by(-1)
    :forward => stepper.step_by(1)
    :previous => stepper.previous_choice()
    :next => stepper.next_choice()
    :finish => stepper.show_result()
    :undo => album.undo_change()
    :redo => album.redo_change()
  }
}
