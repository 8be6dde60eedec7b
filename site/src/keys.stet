// The keyboard's shortcuts.
import widgets/shortcuts { Command }
import ./play

pub type Shortcut = earlier_gap | later_gap | roll_up | put_back | pencil(place: Int)

pub const commands: List<Command<Shortcut>> = [
  Command { id: :earlier_gap, label: "Open further left", keys: "left" },
  Command { id: :later_gap, label: "Open further right", keys: "right" },
  Command { id: :roll_up, label: "Roll it", keys: "r" },
  Command { id: :put_back, label: "Put both back", keys: "escape" },
]

// The help describes these in a sentence, and not in eight more rows.
const pencil_commands: List<Command<Shortcut>> = List.filled_by(8, place => Command {
  id: :pencil(place),
  label: "Pencil in",
  keys: "{place + 1}",
})

var listener = shortcuts.Listener()

pub fn press(key: KeyEvent) {
  shortcut = @listener.press(key, commands + pencil_commands) else return
  match shortcut {
    :earlier_gap => play.move_opening(-1)
    :later_gap => play.move_opening(1)
    :roll_up => play.roll_up()
    :put_back => play.put_back()
    :pencil(place) => play.pencil(place)
  }
}
