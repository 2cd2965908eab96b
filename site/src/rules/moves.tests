// Helpers with which the rules' tests play.
import ./block { Cell }
import ./card { Card }
import ./game { Game, Twist }

pub fn lay(edit game: Game, index: Int, x: Int, y: Int) {
  game.select(index)
  if not game.lay_at(Cell { x, y }) { panic("there's no room") }
}

// The second card has two bars that point opposite ways. These point the same way.
pub fn two_bars() -> Game {
  var game = Game(Card(:lesson(2)))
  lay(edit game, 0, 0, 0)
  lay(edit game, 1, 0, 2)
  game
}

pub type Small = Int where 0 <= it <= 3
pub type Step = Int where -1 <= it <= 1

pub type Move =
  | select(Small)
  | lay(Small, Small)
  | twist(Twist)
  | nudge(Step, Step)
  | take_out
  | reverse_all
  | empty
  | undo
  | tap
  | mark(u8)
  | hint

pub fn make(edit game: Game, move: Move) {
  match move {
    :select(index) => game.select(index)
    :lay(x, y) => _ = game.lay_at(Cell { x, y })
    :twist(twist) => game.twist(twist)
    :nudge(right, down) => game.nudge(right, down)
    :take_out => game.take_out()
    :reverse_all => game.reverse_every_pole()
    :empty => game.empty_tray()
    :undo => game.undo()
    :tap => game.tap()
    :hint => _ = game.hint()
    :mark(choice) => game.mark(game.tray.cells()[Int(choice) % game.tray.cells().size])
  }
}
