// The game that's on the table. The page's address says which card it's for.
import router
import ./commands { Command, carry_out }
import ./grip { Grip }
import ./picture/sheet { Vector }
import ./rules/card { Card, CardId }
import ./rules/game { Game }

pub var game = Game(Card(card_in_address()))
pub var was_refused = false
var press: Grip? = none

// Every tap shakes the filings, even one that the game doesn't count.
pub var knocks = 0

pub live carried = @press?.carried()

fn card_in_address() -> CardId { CardId.parse(router.query("card") else "") else :lesson(1) }

task follow_address {
  restart on router.url

  id = card_in_address()
  if id == @game.card.id { return }
  @game = Game(Card(id))
  @was_refused = false
  @press = none
}

pub fn run(command: Command) {
  // A block can be twisted while it's carried, but anything else calls the drag off.
  if command is not :twist(_) { @press = none }
  @was_refused = not carry_out(command, edit @game)
  if command == :tap { @knocks += 1 }
}

pub fn pointer_down(pointer: Int, spot: Vector) {
  if @press is some(other) and other.pointer != pointer { return }
  started = Grip(@game, pointer, spot)
  if started.piece is some(index) { run(:choose(index)) }
  @press = started
}

pub fn pointer_move(pointer: Int, spot: Vector) {
  if edit @press is some(press) and press.pointer == pointer { press.move_to(spot) }
}

pub fn pointer_up(pointer: Int) {
  if @press?.pointer != pointer { return }
  if @press.take()?.outcome(@game) is some(command) { run(command) }
}

pub fn pointer_cancel(pointer: Int) {
  if @press?.pointer == pointer { @press = none }
}
