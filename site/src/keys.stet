import widgets/shortcuts { Command }
import ./game { Choice }

pub const commands: List<Command<Choice>> = [
  Command { id: :roll, label: "Hop", keys: "h" },
  Command { id: :rest, label: "Rest", keys: "r" },
  Command { id: :keep(0), label: "Keep the left die", keys: "1" },
  Command { id: :keep(1), label: "Keep the middle die", keys: "2" },
  Command { id: :keep(2), label: "Keep the right die", keys: "3" },
]

var listener = shortcuts.Listener()

pub fn press(event: KeyEvent) {
  // A move can't be taken back, so each needs a press of its own.
  if event.repeat { return }
  if @listener.press(event, commands) is some(choice) { game.choose(choice) }
}
