// The keyboard's shortcuts.
import widgets/shortcuts { Command }
import ./album
import ./stepper

pub type Action = play | back | forward | previous | next | finish | undo | redo

pub const all: List<Command<Action>> = [
  Command { id: :play, label: "Play or pause", keys: "p" },
  Command { id: :back, label: "Step back", keys: "left" },
  Command { id: :forward, label: "Step forward", keys: "right" },
  Command { id: :previous, label: "Previous picture", keys: "shift+left" },
  Command { id: :next, label: "Next picture", keys: "shift+right" },
  Command { id: :finish, label: "Skip to the result", keys: "r" },
  Command { id: :undo, label: "Undo", keys: "mod+z" },
  Command { id: :redo, label: "Redo", keys: "mod+shift+z" },
]

pub fn run(chosen: Action) {
  match chosen {
    :play => stepper.play_or_pause()
    :back => stepper.step_by(-1)
    :forward => stepper.step_by(1)
    :previous => stepper.previous_choice()
    :next => stepper.next_choice()
    :finish => stepper.show_result()
    :undo => album.undo_change()
    :redo => album.redo_change()
  }
}
