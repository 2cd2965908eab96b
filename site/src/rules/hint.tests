import ./block { Cell, Shape }
import ./card { Card, CardId }
import ./course { lessons }
import ./fixtures { lay, two_bars }
import ./game { Game }
import ./moves { Move, make }

fn summary(block: Block) -> Text {
  cells = block.cells.map(cell => cell.label()).sorted().join(" ")
  "{block.shape.name} on {cells}, N {block.north.label()}, S {block.south.label()}"
}

fn summaries(tray: Tray) -> List<Text> {
  tray.pieces.map(piece => if piece.place == :in_tray {
    summary(piece.block)
  } else {
    "{piece.place.name}"
  })
}

test "a hint takes a laid twin before a lower number, and racks a held block, all in one step" {
  var game = Game(Card(:lesson(2)))
  lay(edit game, 1, 0, 1)
  lay(edit game, 0, 0, 2)
  game.twist(:turn)
  before = copy game.tray
  expect game.held() == 0
  _ = game.hint()
  expect summaries(game.tray) == ["on_rack", "bar on A1 B1 C1, N A1, S C1"] and game.selected == 1
  game.undo()
  expect game.tray == before and game.selected == 0 and game.hints == 1
}

test "a won card gives no hint, even after its tray is spoiled" {
  var game = two_bars()
  for move in [Move.twist(:swap_poles), :tap, :empty] { make(edit game, move) }
  expect game.hint() is none and game.hints == 0 and game.tray.laid().is_empty()
}

// Scatters blocks from several solutions over the tray, and then plays on. It never taps, since a
// won card gives no hints.
fn muddle(id: CardId, picks: [(u8, u8)], moves: [Move]) -> Game {
  card = Card(id)
  all = solutions(card.answer)
  var tray = card.starting_tray()
  for (choice, number) in picks {
    index = Int(number) % tray.pieces.size
    for block in all[Int(choice) % all.size].laid() {
      if block.shape == tray.pieces[index].block.shape { _ = tray.lay(index, block) }
    }
  }

  var game = Game.resumed(card, tray)
  for move in moves {
    if move != :tap { make(edit game, move) }
  }

  game
}

// Every tray that the rules allow after a hint, each with its chosen block. Ties give several.
fn allowed_after_hint(game: Game) -> List<(List<Text>, Int?)> {
  now = summaries(game.tray)
  var best = solutions(game.card.answer)
  best = those_with_most(best, solution => summaries(solution).count(block => now.has(block)))
  best = those_with_most(best, solution => {
    solution.laid().count(block => game.marks.get(block.north) == :north)
      + solution.laid().count(block => game.marks.get(block.south) == :south)
  })

  var lacked =
    best.flat_map(solution => solution.laid().map(block => (summaries(solution), copy block)))
  lacked.retain(pair => not now.has(summary(pair.1)))
  lacked = those_with_most(lacked, pair => -(pair.1.north.y * 10 + pair.1.north.x))
  lacked = those_with_most(lacked, pair => -(pair.1.south.y * 10 + pair.1.south.x))
  lacked.map(((solution, block)) => {
    var after = copy now, spares = List<(Bool, Int)>()
    for index, piece in game.tray.pieces {
      if piece.block.shape == block.shape and not solution.has(now[index]) {
        spares.push((piece.place != :in_tray, index))
      }

      if piece.place == :in_hand or block.cells.any(cell => piece.covers(cell)) {
        after[index] = "on_rack"
      }
    }

    used = spares.sorted()[0].1
    after[used] = summary(block)
    (after, some(used))
  })
}

fn those_with_most<T: Copy>(items: [T], measure: fn(T) -> Int) -> List<T> {
  most = items.map(measure).max()
  items.filter(item => measure(item) == most)
}

test "a hint agrees with a plain model" (
  id: CardId,
  picks: List<(u8, u8)>,
  moves: List<Move>,
  marked: List<u8>,
) {
  var game = muddle(id, picks, moves + marked.map(cell => Move.mark(cell)))
  before = copy game
  var tapped = copy game
  tapped.tap()
  _ = game.hint()
  if tapped.is_won {
    expect (game.tray, game.selected, game.hints) == (before.tray, before.selected, before.hints)
  } else {
    expect allowed_after_hint(before).has((summaries(game.tray), game.selected))
    expect game.hints == before.hints + 1
  }
}

fn hints_win(take game: Game) -> Bool {
  var hinted = List<(Int, Piece)>()
  for _ in 0..game.tray.pieces.size {
    block = game.hint() else break
    hinted.push((game.selected else return false, Piece { block, place: :in_tray }))
    if hinted.any(((index, piece)) => game.tray.pieces[index] != piece) { return false }
  }

  game.tap()
  game.is_won
}

test "from any tray and marks, a hint for each block wins, and none moves an earlier one's" (
  id: CardId,
  picks: List<(u8, u8)>,
  moves: List<Move>,
  marked: List<u8>,
) {
  expect hints_win(muddle(id, picks, moves + marked.map(cell => Move.mark(cell))))
}

test "hints win every lesson from an empty tray" {
  expect hints_win(Game(Card(:lesson(each(1..=lessons.size)))))
}

test "no two shapes have the same outline" {
  (first, second) = (Block(each(Shape.all)), Block(each(Shape.all)))
  expect first.poses().any(pose => pose.moved_to(Cell { x: 0, y: 0 }).has_same_cells(second))
    == (first == second)
}
