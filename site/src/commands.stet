// What the keyboard's shortcuts do.
import widgets/shortcuts { Command }
import ./decorating
import ./studio

pub type Action = undo | redo | duplicate | pin | remove | let_go

pub live commands = [
  Command { id: Action.undo, label: "Undo", keys: "mod+z" },
  Command { id: Action.redo, label: "Redo", keys: "mod+shift+z" },
  Command { id: Action.duplicate, label: "Duplicate the decoration", keys: "d" },
  Command { id: Action.pin, label: "Pin or unpin the decoration", keys: "p" },
  Command { id: Action.remove, label: "Remove the decoration", keys: "delete" },
  Command { id: Action.remove, label: "Remove it, too", keys: "backspace" },
  Command { id: Action.let_go, label: "Cancel a drag, or select nothing", keys: "escape" },
]

pub fn run(action: Action) {
  match action {
    :undo => studio.undo()
    :redo => studio.redo()
    :duplicate => decorating.duplicate_selected()
    :pin => decorating.toggle_pin()
    :remove => decorating.remove_selected()
    :let_go => if studio.is_dragging { studio.cancel_drag() } else { studio.select(none) }
  }
}
