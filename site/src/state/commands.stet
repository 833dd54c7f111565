// What the keyboard's shortcuts do.
import widgets/shortcuts { Command }
import ./feeding
import ./selection
import ./workshop

pub type Action = undo | redo | feed | cancel

pub live all = [
  Command { id: Action.feed, label: "Feed the board again", keys: "f" },
  Command { id: Action.cancel, label: "Cancel a drag", keys: "escape" },
  Command { id: Action.undo, label: "Undo", keys: "mod+z" },
  Command { id: Action.redo, label: "Redo", keys: "mod+shift+z" },
]

pub fn run(chosen: Action) {
  match chosen {
    :undo => workshop.undo_change()
    :redo => workshop.redo_change()
    :feed => feeding.replay()
    :cancel => selection.let_go()
  }
}
