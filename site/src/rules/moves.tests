// The moves with which every test plays at random. Any of them can be made in any game.
import ./block { Cell }
import ./game { Game, Twist }

pub type Coordinate = Int where 0 <= it <= 3
pub type Offset = Int where -1 <= it <= 1

// `select` counts round and round the card's blocks, and `mark` round its cells.
pub type Move =
  | select(u8)
  | let_go
  | lay(Coordinate, Coordinate)
  | twist(Twist)
  | nudge(Offset, Offset)
  | take_out
  | reverse_all
  | empty
  | undo
  | tap
  | mark(u8)
  | hint

pub fn make(edit game: Game, move: Move) {
  match move {
    :select(choice) => game.select(Int(choice) % game.tray.pieces.size)
    :let_go => game.select(none)
    :lay(x, y) => _ = game.lay_at(Cell { x, y })
    :twist(twist) => game.twist(twist)
    :nudge(right, down) => game.nudge(right, down)
    :take_out => game.take_out()
    :reverse_all => game.reverse_every_pole()
    :empty => game.empty_tray()
    :undo => game.undo()
    :tap => game.tap()
    :hint => _ = game.hint()
    :mark(choice) => game.mark(game.tray.cells()[Int(choice) % game.tray.cells().size])
  }
}
