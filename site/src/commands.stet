// The keyboard's shortcuts.
import widgets/shortcuts { Command }
import ./album
import ./stepper
import ./typing

pub type Action = play | back | forward | previous | next | finish | undo | redo

const stepping: List<Command<Action>> = [
  Command { id: :play, label: "Play or pause", keys: "p" },
  Command { id: :back, label: "Step back", keys: "left" },
  Command { id: :forward, label: "Step forward", keys: "right" },
  Command { id: :previous, label: "Previous picture", keys: "shift+left" },
  Command { id: :next, label: "Next picture", keys: "shift+right" },
  Command { id: :finish, label: "Skip to the result", keys: "r" },
]

const undo_keys = "mod+z"

const undoing: List<Command<Action>> = [
  Command { id: :undo, label: "Undo", keys: undo_keys },
  Command { id: :redo, label: "Redo", keys: "mod+shift+z" },
]

pub const all = stepping + undoing

var listener = shortcuts.Listener()

pub fn press(key: KeyEvent) {
  if @listener.press(key, stepping) is some(chosen) { run(chosen) } else { undo_or_redo(key) }
}

// These keys are never left to the browser, even in a text field. Its own Undo takes back the last
// typing in any field, whether or not she has entered it.
pub fn undo_or_redo(key: KeyEvent) {
  chosen = @listener.press(KeyEvent { ..key, in_text_field: false }, undoing) else return
  if typing.unentered_field() is some(field) {
    if chosen == :undo { typing.take_back(field) }
  } else {
    typing.start_afresh()
    run(chosen)
  }
}

pub fn is_undo(key: KeyEvent) -> Bool { shortcuts.keys_of(key) == undo_keys }

fn run(chosen: Action) {
  match chosen {
    :play => stepper.play_or_pause()
    :back => stepper.step_by(-1)
    :forward => stepper.step_by(1)
    :previous => stepper.previous_choice()
    :next => stepper.next_choice()
    :finish => stepper.show_result()
    :undo => album.undo_change()
    :redo => album.redo_change()
  }
}
