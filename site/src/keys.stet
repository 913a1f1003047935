// The keyboard's way to play.
import widgets/shortcuts { Command }
import ./game
import ./rules/town { Heading }
import ./show

pub type Action = step(Heading) | take_back | rub_out | hint | march

pub const commands: List<Command<Action>> = [
  Command { id: Action.step(:north), label: "Draw up", keys: "up" },
  Command { id: Action.step(:south), label: "Draw down", keys: "down" },
  Command { id: Action.step(:west), label: "Draw left", keys: "left" },
  Command { id: Action.step(:east), label: "Draw right", keys: "right" },
  Command { id: Action.take_back, label: "Undo", keys: "mod+z" },
  Command { id: Action.rub_out, label: "Rub out the road", keys: "r" },
  Command { id: Action.hint, label: "Hint", keys: "h" },
  Command { id: Action.march, label: "March", keys: "m" },
]

var listener = shortcuts.Listener()

pub fn press(event: KeyEvent) {
  chosen = @listener.press(event, commands) else return
  if show.is_playing { return }
  match chosen {
    :step(heading) => game.step(heading)
    :take_back => game.take_back()
    :rub_out => game.rub_out()
    :hint => game.give_hint()
    :march => show.start()
  }
}
