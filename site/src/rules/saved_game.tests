import ./card { CardId }
import ./fixtures { two_bars }
import ./moves { Move, make }

fn read_back(card: Card, text: Str) -> Game { resume(card, json.try_decode<SavedGame>(text)) }

fn is_fresh(game: Game) -> Bool {
  game.tray == game.card.starting_tray()
    and game.taps == 0
    and game.hints == 0
    and game.settled is none
    and game.marks.is_empty()
}

test "any unwon game comes back as it was left, and its next tap counts alike" (
  id: CardId,
  moves: List<Move>,
) {
  var game = Game(Card(id))
  for move in [Move.select(0), :nudge(0, 0), :select(1), :nudge(0, 0)] + moves {
    make(edit game, move)
    if game.is_won { return }

    var back = read_back(game.card, json.encode(SavedGame(game)))
    expect back.tray.laid() == game.tray.laid() and back.taps == game.taps
    expect back.marks == game.marks and back.hints == game.hints
    expect back.settled?.tray.laid() == game.settled?.tray.laid()
    expect back.settled?.verdict == game.settled?.verdict and back.verdict() == game.verdict()
    expect back.held() is none and back.selected is none and not back.can_undo()
    for index, piece in game.tray.pieces {
      expect back.tray.pieces[index].block.moved_to(piece.block.corner()) == piece.block
    }

    var stayed = copy game
    stayed.tap()
    back.tap()
    expect back.taps == stayed.taps and back.is_won == stayed.is_won
  }
}

fn saved_miss() -> SavedGame {
  var game = two_bars()
  game.tap()
  game.mark(Cell { x: 1, y: 1 })
  SavedGame(game)
}

test "a saved game whose text has been altered opens afresh" {
  text = json.encode(saved_miss())
  expect not is_fresh(read_back(Card(:lesson(2)), text))
  (was, now) = each(
    (`"y":2`, `"y":0`),  // Both bars are on the first row.
    (`"y":2`, `"y":3`),
    (`"y":2`, `"y":1.5`),
    (`"x":1,"y":2`, `"x":1,"y":1`),  // A bar is bent.
    (`"north":{"x":0`, `"north":{"x":1`),
    (`"bar"`, `"rod"`),
    (`"columns":3`, `"columns":4`),
    (`"in_tray"`, `"in_hand"`),
    (`"tapped"`, `"other"`),
    (`"hints":0`, `"hints":-1`),
    (`"hints":0`, `"hints":9223372036854775807`),
    (`"taps":1`, `"taps":0`),
    (`"taps":1`, `"taps":-1`),
    (`"taps":1`, `"taps":9223372036854775807`),
    (`"x":1,"y":1`, `"x":3,"y":1`),  // The mark is outside the tray.
    (`"x":1,"y":1`, `"x":1,"y":-1`),
    (`"north"]`, `"east"]`),
    ("}", ""),
  )

  expect is_fresh(read_back(Card(:lesson(2)), text.replace(was, now)))
}

test "a block on the rack with the largest cells that can be read overflows nothing" {
  card = Card(:lesson(2))
  text = json.encode(SavedGame(Game(card)))
    .replace(`"x":0`, `"x":-9223372036854775808`)
    .replace(`"x":2`, `"x":9223372036854775807`)
  expect is_fresh(read_back(card, text))
}

test "a saved game opens afresh if either of its trays has other blocks" {
  bars = two_bars().tray.laid()
  other = Tray.packed(
    3,
    3,
    each(
      [bars[0]].list(),
      bars + [Block(:bar).shifted(0, 1)],
      [bars[0], Block(:domino).shifted(0, 1)].list(),
    ),
  ) else panic("they fit")
  var saved = saved_miss()
  if each(true, false) { saved.tray = other } else { saved.tapped = other }
  expect is_fresh(resume(Card(:lesson(2)), saved))
}

test "a saved game whose last tap would have won opens afresh" {
  var game = two_bars()
  game.twist(:swap_poles)
  game.tap()
  expect game.is_won and is_fresh(resume(game.card, SavedGame(game)))
}
