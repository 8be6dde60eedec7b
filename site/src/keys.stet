// The keyboard's shortcuts.
import widgets/shortcuts { Command }
import ./play

pub type Shortcut = earlier_gap | later_gap | roll_up | put_back

pub const commands: List<Command<Shortcut>> = [
  Command { id: :earlier_gap, label: "Open further left", keys: "left" },
  Command { id: :later_gap, label: "Open further right", keys: "right" },
  Command { id: :roll_up, label: "Roll it", keys: "r" },
  Command { id: :put_back, label: "Put both back", keys: "escape" },
]

var listener = shortcuts.Listener()

pub fn press(key: KeyEvent) {
  shortcut = @listener.press(key, commands) else return
  match shortcut {
    :earlier_gap => play.move_opening(-1)
    :later_gap => play.move_opening(1)
    :roll_up => play.roll_up()
    :put_back => play.put_back()
  }
}
