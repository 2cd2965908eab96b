// The mouse or finger that's down on the workbench. The game doesn't change until it lifts.
import ./commands { Command }
import ./grip { Grip }
import ./picture/sheet { Vector }
import ./rules/game { Game, Twist }

var grip: Grip? = none

pub live carried = @grip?.carried()

// Only the first pointer to go down counts.
pub fn is_second(id: Int) -> Bool { @grip is some(grip) and grip.pointer != id }

pub fn begin(take grip: Grip) { @grip = grip }

pub fn move_to(id: Int, spot: Vector) {
  if edit @grip is some(grip) and grip.pointer == id { grip.move_to(spot) }
}

pub fn twist_carried(twist: Twist) {
  if edit @grip is some(grip) { grip.twist(twist) }
}

// Returns what the press or the drag asks for.
pub fn lift(id: Int, game: Game) -> Command? {
  if @grip?.pointer == id { @grip.take()?.outcome(game) } else { none }
}

pub fn cancel(id: Int) {
  if @grip?.pointer == id { call_off() }
}

pub fn call_off() { @grip = none }
