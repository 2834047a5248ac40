// The keyboard. One list feeds both the keys and the help that lists them.
import widgets/shortcuts { Command }
import ./game
import ./playback
import ./pointer
import ./sharing

pub type Action =
  | next_passenger
  | left
  | right
  | up
  | down
  | turn
  | send_back
  | put_down
  | earlier
  | later
  | undo
  | redo
  | clear
  | hint
  | depart
  | share

pub live all: List<Command<Action>> = [
  Command { id: :next_passenger, label: "Choose the next passenger", keys: "n" },
  Command { id: :turn, label: "Turn", keys: "r" },
  Command { id: :left, label: "Move left", keys: "left" },
  Command { id: :right, label: "Move right", keys: "right" },
  Command { id: :up, label: "Move up", keys: "up" },
  Command { id: :down, label: "Move down", keys: "down" },
  Command { id: :send_back, label: "Send back to the platform", keys: "backspace" },
  Command { id: :put_down, label: "Let go", keys: "escape" },
  Command { id: :earlier, label: "Show the stretch before", keys: "[" },
  Command { id: :later, label: "Show the stretch after", keys: "]" },
  Command { id: :hint, label: "Ask for a hint", keys: "h" },
  Command { id: :depart, label: "Depart", keys: "d" },
  Command { id: :share, label: "Share these seats", keys: "s" },
  Command { id: :undo, label: "Undo", keys: "mod+z" },
  Command { id: :redo, label: "Redo", keys: "mod+shift+z" },
]

live available = @all.filter(command => applies(command.id))

var listener = shortcuts.Listener()

// A key that doesn't apply is left to the browser, so the arrows scroll while nobody is chosen.
fn applies(action: Action) -> Bool {
  match action {
    :earlier | :later => true
    :share => game.has_anyone_sat
    _ if game.film is not none => false
    :left | :right | :up | :down | :turn | :send_back | :put_down => game.hand is not none
    :depart => game.is_solved
    :hint => not game.is_solved
    else => true
  }
}

pub fn press(event: KeyEvent) {
  if @listener.press(event, @available) is some(chosen) { run(chosen) }
}

pub fn run(action: Action) {
  // A drag can go on through a turn, or a look along the line, but not through anything else.
  if action is not :turn | :earlier | :later { pointer.cancel() }
  match action {
    :next_passenger => game.pick(((game.hand?.who else -1) + 1) % game.plan.passengers.size)
    :left => game.step(-1, 0)
    :right => game.step(1, 0)
    :up => game.step(0, -1)
    :down => game.step(0, 1)
    :turn => pointer.turn()
    :send_back => game.send_back()
    :put_down => game.put_down()
    :earlier => playback.scrub_to(game.stretch - 1)
    :later => playback.scrub_to(game.stretch + 1)
    :undo => game.undo()
    :redo => game.redo()
    :clear => game.clear()
    :hint => game.take_hint()
    :depart => playback.depart()
    :share => sharing.share()
  }
}
