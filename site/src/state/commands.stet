// What the keyboard's shortcuts do.
import widgets/shortcuts { Command }
import ./dragging
import ./editing
import ./feeding
import ./selection
import ./workshop

pub type Action = turn | wheels | duplicate | remove | undo | redo | feed | cancel

pub live all = [
  Command { id: Action.turn, label: "Turn what’s picked", keys: "r" },
  Command { id: Action.wheels, label: "Give it wheels, or take them off", keys: "w" },
  Command { id: Action.duplicate, label: "Duplicate it", keys: "d" },
  Command { id: Action.remove, label: "Remove it", keys: "delete" },
  Command { id: Action.feed, label: "Feed the board again", keys: "f" },
  Command { id: Action.cancel, label: "Cancel a drag, or pick nothing", keys: "escape" },
  Command { id: Action.undo, label: "Undo", keys: "mod+z" },
  Command { id: Action.redo, label: "Redo", keys: "mod+shift+z" },
]

// A Mac's Delete key is called Backspace.
pub live with_aliases =
  @all[..] + [Command { id: Action.remove, label: "Remove it", keys: "backspace" }]

pub fn run(chosen: Action) {
  match chosen {
    :turn => editing.turn_picked()
    :wheels => editing.toggle_wheels()
    :duplicate => editing.duplicate_picked()
    :remove => editing.remove_picked()
    :undo => workshop.undo_change()
    :redo => workshop.redo_change()
    :feed => feeding.replay()
    :cancel => {
      if dragging.drag is none { selection.pick(none) }
      dragging.let_go()
    }
  }
}
