// The keyboard's shortcuts.
import widgets/shortcuts { Command, Listener }
import ./desk
import ./hand
import ./screen
import ./selection

pub type Action = undo | redo | remove | deselect

var listener = Listener()

live commands: List<Command<Action>> = [
  Command { id: Action.undo, label: "Undo", keys: "mod+z" },
  Command { id: Action.redo, label: "Redo", keys: "mod+shift+z" },
] + if screen.current is :swaps { on_canvas() } else { [] }

// For the help, which needn't show Backspace as well as Delete.
pub live listed = @commands.filter(command => command.keys != "backspace")

fn on_canvas() -> List<Command<Action>> {
  [
    Command { id: Action.remove, label: "Erase the selected arrow or offer", keys: "delete" },
    Command { id: Action.remove, label: "Erase the selected arrow or offer", keys: "backspace" },
    Command { id: Action.deselect, label: "Cancel a drag, or select nothing", keys: "escape" },
  ]
}

pub fn press(event: KeyEvent) {
  pressed = @listener.press(event, @commands) else return
  match pressed {
    :undo => desk.step_back()
    :redo => desk.step_forward()
    :remove => selection.remove()
    :deselect => {
      hand.drop()
      selection.select(:nothing)
    }
  }
}
