import ./block { Block }
import ./card { Card, CardId }
import ./course { lessons }
import ./fixtures { packed }
import ./game { Game }
import ./moves { Move, make }
import ./pattern { judge }
import ./solutions { solutions }

test "every solution has all the poles right, whichever blocks carry them and either way round" {
  card = Card(:lesson(each(1..=lessons.size))).answer
  bursts = card.cells().count(cell => pole_at(card, cell) is not none)
  for solution in solutions(card) {
    expect tally_poles(card, solution) == Tally { right: bursts, bursts }
  }
}

test "the whole tray is read one way round, the one that suits more poles" {
  (top, middle, bottom) = (Block(:bar), Block(:bar).shifted(0, 1), Block(:bar).shifted(0, 2))
  card = packed(3, 3, [top, middle, bottom])
  expect tally_poles(card, packed(3, 3, [top.reversed()])).right == 2
  expect tally_poles(card, packed(3, 3, [top.reversed(), middle])).right == 2
  expect tally_poles(card, packed(3, 3, [top.reversed(), middle, bottom])).right == 4
  expect tally_poles(card, packed(3, 3, [top.reversed(), middle, bottom.reversed()])).right == 4
}

test "a held or racked block counts for nothing, even over its own bursts" {
  card = Card(:lesson(2)).answer
  var attempt = copy card
  attempt.hold(0, card.pieces[0].block)
  expect tally_poles(card, attempt) == Tally { right: 2, bursts: 4 }
  attempt.put_on_rack(1, card.pieces[1].block)
  expect tally_poles(card, attempt) == Tally { right: 0, bursts: 4 }
}

// A letter for each cell, which is a dot if it has no pole.
fn drawing(tray: Tray) -> List<u8> {
  var letters = List.filled(tray.columns * tray.rows, u8('.'))
  for piece in tray.pieces {
    if piece.place != :in_tray { continue }
    letters[piece.block.north.y * tray.columns + piece.block.north.x] = 'N'
    letters[piece.block.south.y * tray.columns + piece.block.south.x] = 'S'
  }

  letters
}

fn plain_tally(card: Tray, attempt: Tray) -> Tally {
  ours = drawing(attempt)
  var bursts = 0, alike = 0, unlike = 0
  for at, letter in drawing(card) {
    if letter == '.' { continue }
    bursts += 1
    if ours[at] == letter { alike += 1 } else if ours[at] != '.' { unlike += 1 }
  }

  Tally { right: max(alike, unlike), bursts }
}

test "after any moves, the tally agrees with a plain model, and a miss is never all right" (
  id: CardId,
  moves: List<Move>,
) {
  var game = Game(Card(id))
  for move in List.filled(each(0, game.tray.pieces.size), Move.hint) + moves {
    make(edit game, move)
    tally = tally_poles(game.card.answer, game.tray)
    expect tally == plain_tally(game.card.answer, game.tray)
    expect tally == tally_poles(game.card.answer, game.tray.reversed())
    expect tally.right < tally.bursts or judge(game.card.answer, game.tray) is :matched(_)
  }
}
