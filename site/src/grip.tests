import ./picture/bench { hand_offset }
import ./picture/sprite { Sprite }
import ./rules/card { Card, LessonNumber }
import ./rules/moves { Move, make }

fn game_after(lesson: LessonNumber, moves: [Move]) -> Game {
  var game = Game(Card(:lesson(lesson)))
  game.select(0)
  for move in moves { make(edit game, move) }
  game
}

// Hundredths of a cell from its top or left edge.
type Across = Int where 1 <= it <= 99

// How far the pointer slips while it's down. Most of these are clicks, and the longest are drags.
type Slip = Int where -10 <= it <= 10

test "no press on a cell taps the paper, and one that takes no block does nothing" (
  lesson: LessonNumber,
  moves: List<Move>,
  across: (Across, Across),
  slip: (Slip, Slip),
) {
  var game = Game(Card(:lesson(lesson)))
  for move in [Move.select(0)] + moves {
    make(edit game, move)
    for cell in game.tray.cells() {
      spot = Grid(game.tray)
        .spot(Vector { x: F64(100 * cell.x + across.0), y: F64(100 * cell.y + across.1) } * 0.01)
      var grip = Grip(game, 1, spot)
      grip.move_to(spot + Vector { x: F64(slip.0), y: F64(slip.1) })
      expect grip.outcome(game) != :tap
      expect grip.piece is not none or grip.outcome(game) is none
    }
  }
}

test "the paper taps on every side of the cells, right up to their edge" {
  game = game_after(each(1, 3, 12), [])
  grid = Grid(game.tray)
  (near, far) = (grid.origin(), grid.origin() + grid.extent())
  for (x, y) in [
    (near.x - 1.0, 240.0),
    (far.x + 1.0, 240.0),
    (300.0, near.y - 1.0),
    (300.0, far.y + 1.0),
  ] {
    expect Grip(game, 1, Vector { x, y }).outcome(game) == :tap
  }
}

test "a held block that was brought into view is dragged from where it's drawn" {
  game =
    game_after(2, [:nudge(0, 1), :select(1), :nudge(0, 1), :nudge(0, 1), :select(0), :twist(:turn)])
  expect game.held() == 0
  drawn = Sprite(game.tray, 0, none).station.center
  var grip = Grip(game, 1, drawn)
  grip.move_to(drawn + Vector { x: 50.0 })
  carried = grip.carried() else panic("it's being dragged")
  expect (carried.center + hand_offset - carried.held_at).length() < 0.001
}
