// The keyboard. One hand carries the lamp, and the other works its dial and the brake.
import widgets/shortcuts { Command }
import ./game
import ./paint/room { columns_for }
import ./rules/chalk { most_marks }

type Move =
  | walk(across: Int, down: Int)
  | dial(Int)
  | mark(Size)
  | brake(Int)
  | type_rate
  | sign
  | hurry
  | pause

const sign_command = Command { id: Move.sign, label: "Sign off", keys: "g" }
const pause_command = Command { id: Move.pause, label: "Pause", keys: "p" }

var listener = shortcuts.Listener()

fn commands() -> List<Command<Move>> {
  marks = List.filled_by(if game.shift.has_chalk() { most_marks } else { 0 }, index => {
    Command { id: Move.mark(index), label: "Chalk mark {index + 1}", keys: "{index + 1}" }
  })

  signing = List.filled(if game.mill.is_piecework { 1 } else { 0 }, sign_command)
  marks + signing + [
    Command { id: Move.walk(-1, 0), label: "Carry the lamp left", keys: "left" },
    Command { id: Move.walk(1, 0), label: "Carry the lamp right", keys: "right" },
    Command { id: Move.walk(0, -1), label: "Carry the lamp up", keys: "up" },
    Command { id: Move.walk(0, 1), label: "Carry the lamp down", keys: "down" },
    Command { id: Move.type_rate, label: "Type a rate", keys: "r" },
    Command { id: Move.dial(1), label: "Quicken the lamp by 1", keys: "w" },
    Command { id: Move.dial(10), label: "Quicken the lamp by 10", keys: "shift+w" },
    Command { id: Move.dial(-1), label: "Slow the lamp by 1", keys: "s" },
    Command { id: Move.dial(-10), label: "Slow the lamp by 10", keys: "shift+s" },
    Command { id: Move.brake(-1), label: "Ease the brake by 1", keys: "a" },
    Command { id: Move.brake(-10), label: "Ease the brake by 10", keys: "shift+a" },
    Command { id: Move.brake(1), label: "Tighten the brake by 1", keys: "d" },
    Command { id: Move.brake(10), label: "Tighten the brake by 10", keys: "shift+d" },
    Command { id: Move.hurry, label: "Hurry", keys: "h" },
    pause_command,
  ]
}

pub fn press(event: KeyEvent) {
  if game.phase != :working { return }
  move = @listener.press(event, commands()) else return
  match move {
    :walk(across, down) => walk(across, down)
    :dial(change) => game.turn_dial(change)
    :mark(index) => if game.chalk_marks.get(index) is some(rate) { game.set_rate(rate) }
    :brake(change) => game.turn_brake(change)
    :type_rate => Window.focus("rate")
    :sign => if not event.repeat { game.sign_off() }
    :hurry => if not event.repeat { game.toggle_hurry() }
    :pause => if not event.repeat { game.pause() }
  }
}

pub fn press_while_paused(event: KeyEvent) {
  if @listener.press(event, [pause_command]) is not none and not event.repeat { game.resume() }
}

// The lamp stops at the walls.
fn walk(across: Int, down: Int) {
  columns = columns_for(game.mill.stands.size)
  stand = game.mill.lamp.stand
  if 0 <= stand % columns + across < columns { game.carry_lamp(stand + across + down * columns) }
  focus_lit_stand()
}

pub fn focus_lit_stand() { Window.focus("stand-{game.mill.lamp.stand}") }

// A slider that has the focus keeps the arrow keys for itself.
pub fn keep_arrows(event: KeyEvent) {
  if event.key.starts_with("Arrow") { event.stop_propagation() }
}

// A button clicks again each time that a held Enter repeats.
pub fn click_once(event: KeyEvent) {
  if event.key == "Enter" and event.repeat { event.prevent_default() }
}

pub view KeyList() {
  <shortcuts.Sheet commands={commands()}/>
}
