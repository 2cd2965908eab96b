// Helpers with which a test sets up the very tray or game that it wants.
import ./block { Block, Cell }
import ./card { Card }
import ./game { Game }
import ./tray { Tray }

pub fn packed(columns: Int, rows: Int, blocks: [Block]) -> Tray {
  Tray.packed(columns, rows, blocks) else panic("the blocks don't fit")
}

pub fn lay(edit game: Game, index: Int, x: Int, y: Int) {
  game.select(index)
  if not game.lay_at(Cell { x, y }) { panic("there's no room") }
}

// The second card has two bars that point opposite ways. These point the same way.
pub fn two_bars() -> Game {
  var game = Game(Card(:lesson(2)))
  lay(edit game, 0, 0, 0)
  lay(edit game, 1, 0, 2)
  game
}
