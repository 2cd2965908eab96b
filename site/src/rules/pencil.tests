import ./card { Card }
import ./fixtures { two_bars }
import ./game { Game }

const a1 = Cell { x: 0, y: 0 }
const b2 = Cell { x: 1, y: 1 }

test "a mark goes N, S and away, and a card is in progress while it's there" {
  var game = Game(Card(:lesson(2)))
  for expected in [some(Pole.north), some(:south), none] {
    game.mark(b2)
    expect game.marks.get(b2) == expected
    expect (game.score_so_far() is none) == (expected is none)
  }
}

test "a mark leaves a miss current, and its next tap free" {
  var game = two_bars()
  game.tap()
  game.mark(a1)
  expect game.is_showing_pattern()
  game.tap()
  expect game.taps == 1
}

test "emptying the tray leaves the marks, and reversing swaps them in one step" {
  var game = two_bars()
  for cell in [a1, b2, b2] { game.mark(cell) }
  if each(true, false) { game.empty_tray() }
  before = copy game
  game.reverse_every_pole()
  expect game.marks.get(a1) == :south and game.marks.get(b2) == :north
  game.undo()
  expect game.tray == before.tray and game.marks == before.marks
}
