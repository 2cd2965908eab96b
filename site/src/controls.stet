// The one way in for the keys, buttons and presses that act on the game.
import widgets/shortcuts
import ./commands { Command, can_repeat, shortcuts_for }
import ./grip { Grip }
import ./picture/sheet { Vector }
import ./play
import ./pointer

pub type Input =
  | key(KeyEvent)
  | button(Command)
  | pointer_down(id: Int, spot: Vector)
  | pointer_up(id: Int)

var listener = shortcuts.Listener()

pub fn handle(input: Input) {
  // News of another tab's save can come late, and what an input means depends on the game.
  play.catch_up()

  match input {
    :key(event) => press_key(event)
    :button(command) => obey(command)
    :pointer_down(id, spot) => take_hold(id, spot)
    :pointer_up(id) => if pointer.lift(id, play.game) is some(command) { obey(command) }
  }
}

fn press_key(event: KeyEvent) {
  command = @listener.press(event, shortcuts_for(play.game)) else return
  if can_repeat(command) or not event.repeat { obey(command) }
}

fn take_hold(id: Int, spot: Vector) {
  if pointer.is_second(id) { return }
  grip = Grip(play.game, id, spot)
  if grip.piece is some(index) { play.run(:choose(index)) }
  pointer.begin(grip)
}

// A block can be twisted while it's carried, but anything else calls the drag off.
fn obey(command: Command) {
  if command is :twist(twist) and pointer.carried is not none {
    return pointer.twist_carried(twist)
  }

  if command is not :twist(_) { pointer.call_off() }
  play.run(command)
}
