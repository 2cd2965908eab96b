import ./card { TraySize }
import ./course { lessons }
import ./fixtures { lay, two_bars }
import ./moves { Move, make }

test "swapping the poles of either bar wins, but only after a tap" {
  var game = two_bars()
  game.tap()
  expect game.verdict() is some(:missed(_, _))
  game.select(each(0, 1))
  game.twist(:swap_poles)
  expect game.verdict() is none and not game.is_won
  game.tap()
  expect game.is_won and game.taps == 2
}

test "a tap isn't counted if the tray is empty or unchanged, or the card is won" {
  var empty = Game(Card(:lesson(2)))
  empty.tap()
  expect empty.taps == 0

  var game = two_bars()
  game.tap()
  game.tap()
  expect game.taps == 1
  for _ in 0..2 {
    game.select(0)
    game.twist(:swap_poles)
    game.tap()
  }

  expect game.is_won and game.taps == 2
}

test "a card is in progress while it has a laid block or a counted tap, until it's won" {
  var game = Game(Card(:lesson(2)))
  game.select(0)
  game.twist(:turn)
  game.tap()
  expect game.score_so_far() is none

  game = two_bars()
  expect game.score_so_far() == Score { taps: 0 }
  game.tap()
  game.empty_tray()
  expect game.score_so_far() == Score { taps: 1 }
  for move in [Move.undo, :select(0), :twist(:swap_poles), :tap] { make(edit game, move) }
  expect game.is_won and game.score_so_far() is none
}

type Detour =
  | undone
  | out_and_in
  | flipped_and_swapped
  | turned_and_swapped
  | twins_exchanged
  | all_reversed
  | each_swapped

test "a tap isn't counted after moves that leave the same answer in the tray" {
  var game = two_bars()
  game.tap()
  verdict = game.verdict()
  game.select(1)
  match each(Detour.all) {
    :undone => {
      game.nudge(0, -1)
      game.undo()
    }
    :out_and_in => {
      game.take_out()
      lay(edit game, 1, 0, 2)
    }
    :flipped_and_swapped => for twist in [Twist.flip, :swap_poles] { game.twist(twist) }
    :turned_and_swapped => for twist in [Twist.turn, :turn, :swap_poles] { game.twist(twist) }
    :twins_exchanged => {
      game.take_out()
      lay(edit game, 0, 0, 2)
      lay(edit game, 1, 0, 0)
    }
    :all_reversed => game.reverse_every_pole()
    :each_swapped => for index in 0..2 {
      game.select(index)
      game.twist(:swap_poles)
    }
  }

  expect game.verdict() == verdict
  game.tap()
  expect game.taps == 1
}

test "a tap is counted after any change since the last, even back to an earlier tray" {
  var game = two_bars()
  game.tap()
  game.select(1)
  match each(0..4) {
    0 => game.nudge(0, -1)
    1 => game.take_out()
    2 => game.twist(:turn)
    else => {
      game.reverse_every_pole()
      game.nudge(0, -1)
    }
  }

  expect game.verdict() is none

  // The tap sends a held block to the rack, which is another move to undo.
  moves = if game.held() is none { 1 } else { 2 }
  game.tap()
  expect game.taps == 2
  for _ in 0..moves { game.undo() }
  game.tap()
  expect game.taps == 3
}

test "a block with no room to turn waits in the hand until it fits again" {
  var game = two_bars()
  game.twist(:turn)
  expect game.tray.pieces[1].place == :in_hand
  game.twist(:turn)
  expect game.tray.pieces[1].place == :in_tray
  expect game.tray.pieces[1].block.north.label() == "C3"
}

test "a block in the hand goes to the rack when another is chosen or the paper is tapped" {
  var game = two_bars()
  game.twist(:turn)
  if each(true, false) { game.select(0) } else { game.tap() }
  expect game.tray.pieces[1].place == :on_rack
}

test "a nudge brings a block to the first opening, and stops at the wall" {
  var game = two_bars()
  game.take_out()
  game.nudge(0, 1)
  expect game.tray.pieces[1].block.north.label() == "A2"
  for _ in 0..5 { game.nudge(0, 1) }
  expect game.tray == two_bars().tray
}

test "undo takes back one move, and a refused move isn't one" {
  var game = two_bars()
  expect not game.lay_at(Cell { x: 0, y: 0 })
  game.empty_tray()
  game.undo()
  expect game.tray == two_bars().tray
  game.undo()
  expect game.tray.laid().size == 1
}

test "undo brings a block that was let go back to the hand" {
  var game = two_bars()
  game.take_out()
  game.twist(:turn)
  game.nudge(0, 1)
  expect game.held() == 1
  game.select(none)
  game.undo()
  expect game.held() == 1 and game.selected == 1
}

// Tries each way of twisting a block from the rack, until it can be laid as `goal`.
fn copy_block(edit game: Game, goal: Block) {
  game.select(
    game.tray.pieces.find_where(
      piece => piece.place == :on_rack and piece.block.shape == goal.shape
    )
  )
  for step in 1..=16 {
    piece = game.selected_piece() else panic("the rack lacks a block")
    if piece.block.moved_to(goal.corner()).looks_like(goal) and game.lay_at(goal.corner()) {
      return
    }

    game.twist(:turn)
    if step % 4 == 0 { game.twist(:flip) }
    if step % 8 == 0 { game.twist(:swap_poles) }
  }
}

test "every lesson can be won by a player's moves, with its poles either way round" {
  var game = Game(Card(:lesson(each(1..=lessons.size))))
  goal = if each(true, false) { game.card.answer.reversed() } else { copy game.card.answer }
  for block in goal.laid() { copy_block(edit game, block) }
  game.tap()
  expect game.is_won
}

test "so can a dealt card" (size: TraySize, seed: u32) {
  var game = Game(Card(:dealt(size, seed)))
  for block in game.card.answer.laid() { copy_block(edit game, block) }
  game.tap()
  expect game.is_won and game.taps == 1
}

test "no moves can bend a block, or leave one in the hand that isn't selected" (moves: List<Move>) {
  var game = Game(Card(:lesson(8)))
  game.select(0)
  for move in moves {
    make(edit game, move)
    expect (game.tray.columns, game.tray.rows, game.tray.pieces.size) == (4, 4, 4)
    for index, piece in game.tray.pieces {
      expect piece.place != :in_hand or game.selected == index
      original = game.card.starting_tray().pieces[index].block
      poses = original.poses() + original.reversed().poses()
      expect poses.any(pose => pose.moved_to(piece.block.corner()) == piece.block)
    }
  }
}

test "wherever moves leave a block, swapping its poles changes nothing else" (moves: List<Move>) {
  var game = Game(Card(:lesson(8)))
  lay(edit game, 1, 0, 0)
  lay(edit game, 0, 2, 2)
  for move in moves {
    make(edit game, move)
    was = copy game.selected_piece() else continue
    game.twist(:swap_poles)
    expect game.selected_piece() == Piece { ..was, block: was.block.reversed() }
  }
}

test "undo goes back through every tray and mark, one at a time" (moves: List<Move>) {
  var game = Game(Card(:lesson(8))), earlier = List<(Tray, Marks)>()
  game.select(0)
  for move in moves + List.filled(moves.size, Move.undo) {
    before = (copy game.tray, copy game.marks)
    make(edit game, move)
    if move == :undo {
      expect (game.tray, game.marks) == (earlier.pop() else before)
    } else if (game.tray, game.marks) != before {
      earlier.push(before)
    }

    expect game.can_undo() == not earlier.is_empty()
  }
}

// The tray as a player would describe it, with no trace of the order of its blocks or their cells.
fn description(tray: Tray, is_reversed: Bool = false) -> List<Text> {
  tray.laid()
    .map(block => {
      cells = block.cells.map(cell => cell.label()).sorted().join(" ")
      poles = if is_reversed { [block.south, block.north] } else { [block.north, block.south] }
      "{cells}, north at {poles[0].label()}, south at {poles[1].label()}"
    })
    .sorted()
}

test "the tap count and the verdict agree with a plain model" (turns: List<(Move, Bool)>) {
  var game = two_bars(), taps = 0, is_won = false

  // The tray at the last tap, both ways round.
  var last_tapped = List<List<Text>>()
  for (move, is_then_tapped) in turns {
    selected = game.selected
    before = description(game.tray)
    make(edit game, move)
    now = description(game.tray)
    if move == :tap or is_then_tapped {
      expect move != :tap or now == before
      game.tap()
      game.select(selected)
      if not now.is_empty() and not last_tapped.has(now) and not is_won { taps += 1 }
      if judge(game.card.answer, game.tray) is :matched(_) { is_won = true }
      last_tapped = [now, description(game.tray, is_reversed: true)]
    }

    expect description(game.tray) == now and game.taps == taps and game.is_won == is_won
    expect game.verdict()
      == if last_tapped.has(now) { judge(game.card.answer, game.tray) } else { none }
  }
}
