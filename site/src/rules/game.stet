// One card being played: the player's moves, and what the paper showed when it was last tapped.
import extra/undo { History }
import ./block { Block, Cell, is_same_magnet }
import ./card { Card }
import ./hint { keeps, next_hint }
import ./pattern { Verdict, judge }
import ./pencil { Marks }
import ./poles { has_same_poles }
import ./scores { Score }
import ./tray { Piece, Tray, is_forced_in, is_same_answer, is_same_packing }

pub type Twist = turn | flip | swap_poles

fn Twist.of(self, block: Block) -> Block {
  match self {
    :turn => block.turned()
    :flip => block.flipped()
    :swap_poles => block.reversed()
  }
}

pub fn twisted(block: Block, twists: [Twist]) -> Block {
  claim is_same_magnet(result, block)

  var pose = copy block
  for twist in twists { pose = twist.of(pose) }
  pose
}

// Filings stay as they fell until the next tap, even if the blocks have moved since.
pub data Settling { tray: Tray, verdict: Verdict }

// What one undo brings back.
data Snapshot { tray: Tray, marks: Marks }

pub type Game {
  pub readonly card: Card,
  pub readonly tray: Tray,
  pub readonly marks: Marks = Map(),
  pub readonly selected: Int? = none,
  pub readonly settled: Settling? = none,
  // How many arrangements have been tried. The count stops when the card is won.
  pub readonly taps: Int = 0,
  pub readonly hints: Int = 0,
  pub readonly is_won: Bool = false,
  history: History<Snapshot>,
}
  // What the paper shows is the verdict on the tray that was under it at the last tap.
  claim if @settled is some(settled) {
    judge(@card.answer, settled.tray) returns _
      and settled.verdict == judge(@card.answer, settled.tray)
  }
  // Nothing but a tap can settle the filings, change the count or win, and that includes undo.
  claim every method except [tap] {
    @settled == old @settled and @taps == old @taps and @is_won == old @is_won
  }
  // No move takes back a hint's count.
  claim every method except [hint] { @hints == old @hints }
  claim every method { @card == old @card }
  claim every method except [mark, reverse_every_pole, undo] { identical(@marks, old @marks) }

pub fn Game.new(take card: Card) -> Game {
  claim result.card == card and result.tray == card.starting_tray()
  claim result.settled is none and result.taps == 0 and not result.is_won
  claim result.hints == 0 and result.marks.is_empty()

  Game { tray: card.starting_tray(), card, history: History<Snapshot>.new() }
}

// A game that carries on from an earlier visit. `tapped` is the tray as it was at the last tap.
pub fn Game.resumed(
  take card: Card,
  take tray: Tray,
  take marks: Marks = Map(),
  tapped: Tray? = none,
  taps: Int = 0,
  hints: Int = 0,
) -> Game {
  settled = tapped.map(then => Settling { tray: then, verdict: judge(card.answer, then) })
  Game { card, tray, marks, settled, taps, hints, history: History<Snapshot>.new() }
}

pub fn Game.selected_piece(self) -> Piece? { @tray.pieces[try @selected] }

// This is none if the blocks have changed since the last tap, other than by reversing every pole.
pub fn Game.verdict(self) -> Verdict? {
  claim (result is none) == @has_changed()
  claim if result is some(shown) and judge(@card.answer, @tray) returns verdict { shown == verdict }
  claim if result is some(:missed(_, _)) { not has_same_poles(@card.answer, @tray) }

  settled = try @settled
  if not settled.tray.counts_as(@tray) { return none }

  // The same answer has the same poles, and only the poles are judged.
  proof poles.the_same_answer_has_the_same_poles(settled.tray, @tray)
  proof pattern.only_the_poles_are_judged(@card.answer, settled.tray, @tray)
  proof if has_same_poles(@card.answer, @tray) {
    pattern.the_cards_poles_win(@card.answer, settled.tray)
  }

  settled.verdict
}

// The last tap's figure and ring, current or not. They mean nothing if the tray was empty.
pub fn Game.reading(self) -> Verdict? {
  settled = try @settled
  if settled.tray.laid().is_empty() { none } else { settled.verdict }
}

pub spec fn Game.has_changed(self) -> Bool {
  not (@settled is some(settled) and is_same_answer(settled.tray, @tray))
}

pub fn Game.score(self) -> Score { Score { taps: @taps, hints: @hints } }

// This is none unless the card is in progress.
pub fn Game.score_so_far(self) -> Score? {
  has_begun = @taps > 0 or @hints > 0 or not @tray.laid().is_empty() or not @marks.is_empty()
  if has_begun and not @is_won { @score() } else { none }
}

// From a tap until the player next reaches for a block.
pub fn Game.is_showing_pattern(self) -> Bool { @selected is none and @verdict() is not none }

// No block moves, except from the hand to the rack.
spec fn stay_put(was: Tray, now: Tray) -> Bool {
  now.columns == was.columns
    and now.rows == was.rows
    and now.pieces.size == was.pieces.size
    and every i, piece in was.pieces {
      now.pieces[i] == piece
        or (piece.place == :in_hand and now.pieces[i] == Piece { ..piece, place: :on_rack })
    }
}

// A hand holds one block, so one that's still in it goes back to the rack.
pub fn Game.select(edit self, index: Int?) {
  claim @selected == index and is_same_packing(@tray, old @tray)
  claim stay_put(old @tray, @tray)

  if @held() is some(held) and index != held { @put_on_rack(held, @tray.pieces[held].block) }
  @selected = index
}

pub fn Game.held(self) -> Int? { @tray.pieces.find_where(piece => piece.place == :in_hand) }

pub fn Game.tap(edit self) {
  // A tap wins just when the pattern matches, and a win is never taken away.
  claim @is_won == (old @is_won or judge(@card.answer, @tray) is :matched(_))

  // The filings, the figure and the ring are then those of the blocks that are now in the tray.
  claim @settled == Settling { tray: @tray, verdict: judge(@card.answer, @tray) }
  claim @verdict() == judge(@card.answer, @tray) and @is_showing_pattern()

  // It leaves those blocks where they lay.
  claim stay_put(old @tray, @tray)

  // It's counted unless the tray is empty or unchanged, or the card has been won.
  spec has_blocks = any piece in old @tray.pieces { piece.place == :in_tray }
  spec is_counted = has_blocks and (old self).has_changed() and not old @is_won
  claim @taps == old @taps + if is_counted { 1 } else { 0 }

  @select(none)
  is_new_try = @verdict() is none and not @tray.laid().is_empty()
  if is_new_try and not @is_won { @taps += 1 }
  verdict = judge(@card.answer, @tray)
  @settled = Settling { tray: @tray, verdict }
  if verdict is :matched(_) { @is_won = true }
}

// Reversing every pole is the same answer to the game, as it is to the judge. It never makes a
// verdict stale or a stale one current, and so makes no difference to whether a tap is counted.
pub proof fn reversing_every_pole_is_no_change(game: Game) {
  claim Game { ..game, tray: game.tray.reversed() }.has_changed() == game.has_changed()
}

// No piece has changed but the chosen one, and that's still the same magnet.
spec fn only_moves(chosen: Int?, was: Tray, now: Tray) -> Bool {
  now.columns == was.columns
    and now.rows == was.rows
    and now.pieces.size == was.pieces.size
    and every i, piece in now.pieces {
      if chosen == i {
        is_same_magnet(piece.block, was.pieces[i].block)
      } else {
        piece == was.pieces[i]
      }
    }
}

// Lays the selected block with its corner on a cell, or returns false if there's no room there.
// `twists` are those that it was given as it was carried, which are part of the same move.
pub fn Game.lay_at(edit self, corner: Cell, twists: [Twist] = []) -> Bool {
  claim only_moves(old @selected, old @tray, @tray)
  claim result or @tray == old @tray
  claim every index, was in old @tray.pieces {
    if old @selected == index {
      moved = twisted(was.block, twists).moved_to(corner)
      result == (old @tray).has_room(index, moved)
        and if result {
          @tray.pieces[index] == Piece { block: moved, place: :in_tray }
        }
    }
  }

  index = @selected else return false
  block = twisted(@tray.pieces[index].block, twists).moved_to(corner)
  if not @tray.has_room(index, block) { return false }
  @lay_or_hold(index, block)
  true
}

pub fn Game.take_out(edit self, twists: [Twist] = []) {
  claim only_moves(old @selected, old @tray, @tray)
  claim if old @selected is some(index) { @tray.pieces[index].place == :on_rack }

  index = @selected else return
  @put_on_rack(index, twisted(@tray.pieces[index].block, twists))
}

// A block that's turned or flipped shuffles over if it has to. If it fits nowhere near, it stays in
// the hand, so that it can be twisted again.
pub fn Game.twist(edit self, twist: Twist) {
  claim only_moves(old @selected, old @tray, @tray)

  // It never goes on or off the rack, and is only held where there's no room to lay it.
  claim every index, now in @tray.pieces {
    if old @selected == index {
      (now.place == :on_rack) == ((old @tray).pieces[index].place == :on_rack)
        and not (now.place == :in_hand and (old @tray).has_room(index, now.block))
    }
  }

  // Swapping a block's poles leaves it on or over the same cells, with just those exchanged. One
  // that was laid stays laid.
  claim every index, was in old @tray.pieces {
    if old @selected == index and twist == :swap_poles {
      @tray.pieces[index].block == was.block.reversed()
        and if was.place == :in_tray { @tray.pieces[index].place == :in_tray }
    }
  }

  index = @selected else return
  piece = @tray.pieces[index]
  block = twist.of(piece.block)
  if piece.place == :on_rack { return @put_on_rack(index, block) }
  if twist == :swap_poles { return @lay_or_hold(index, block) }
  nearby = openings(@tray, index, block).filter(opening => opening.overlaps(piece.block))
  @lay_or_hold(index, nearby.first() else block)
}

// Moves the selected block by a cell. One on the rack comes into the tray instead.
pub fn Game.nudge(edit self, right: Int, down: Int) {
  claim only_moves(old @selected, old @tray, @tray)

  // It's laid if there's room where it ends up, and otherwise it's held there.
  claim every index, now in @tray.pieces {
    if old @selected == index {
      now.place == if (old @tray).has_room(index, now.block) { :in_tray } else { :in_hand }
    }
  }

  index = @selected else return
  piece = @tray.pieces[index]
  if piece.place == :on_rack {
    entering = piece.block.moved_to(Cell { x: 0, y: 0 })
    @lay_or_hold(index, openings(@tray, index, entering).first() else entering)
  } else {
    @lay_or_hold(index, @tray.within_walls(piece.block.shifted(right, down)))
  }
}

// Lays one block of a solution and returns it, unless the card is won or a tap would win it.
pub fn Game.hint(edit self) -> Block? {
  claim (result is none) == (old @is_won or judge(@card.answer, old @tray) is :matched(_))
  claim if result is none { identical(self, old self) } else { @hints == old @hints + 1 }

  // That block ends up chosen. Any other that's in its way, or held, goes to the rack.
  claim if result is some(block) {
    @selected is some(index) and is_forced_in(old @tray, @tray, index, block)
  }

  // It spoils none of the player's work that its solution keeps.
  claim if result is some(block) and next_hint(@card.answer, old @tray, old @marks) returns chosen {
    block == chosen.block and @selected == chosen.index and every i, piece in old @tray.pieces {
      if keeps(chosen.solution, piece) { @tray.pieces[i] == piece }
    }
  }

  if @is_won or judge(@card.answer, @tray) is :matched(_) { return none }
  next = next_hint(@card.answer, @tray, @marks)
  before = @snapshot()
  @tray.force_in(next.index, next.block)
  @end_step(before)
  @selected = next.index
  @hints += 1
  next.block
}

pub fn Game.mark(edit self, cell: Cell) {
  require @tray.has_cell(cell)
  claim ((old @marks).get(cell), @marks.get(cell)) is (none, some(:north))
    | (some(:north), some(:south))
    | (some(:south), none)
  claim every other: Cell {
    other == cell or @marks.get(other) == (old @marks).get(other)
  }

  // It disturbs no block, and so can't make a figure out of date.
  claim @tray == old @tray and @selected == old @selected

  before = @snapshot()
  pencil.cycle(edit @marks, cell)
  @end_step(before)
}

pub fn Game.reverse_every_pole(edit self) {
  claim @tray == (old @tray).reversed()
  claim every cell: Cell {
    ((old @marks).get(cell), @marks.get(cell)) is (none, none)
      | (some(:north), some(:south))
      | (some(:south), some(:north))
  }

  before = @snapshot()
  @tray = @tray.reversed()
  pencil.swap_all(edit @marks)
  @end_step(before)
}

pub fn Game.empty_tray(edit self) {
  claim @tray == @card.starting_tray()

  before = @snapshot()
  @tray = @card.starting_tray()
  @end_step(before)
  @selected = none
}

pub fn Game.can_undo(self) -> Bool { @history.can_undo() }

pub fn Game.undo(edit self) {
  var snapshot = @snapshot()
  @history.undo(edit snapshot)
  @tray = snapshot.tray
  @marks = snapshot.marks
  if @held() is some(held) { @selected = held }
}

fn Game.lay_or_hold(edit self, index: Int, block: Block) {
  before = @snapshot()
  if not @tray.lay(index, block) { @tray.hold(index, block) }
  @end_step(before)
}

fn Game.put_on_rack(edit self, index: Int, block: Block) {
  before = @snapshot()
  @tray.put_on_rack(index, block)
  @end_step(before)
}

fn Game.snapshot(self) -> Snapshot { Snapshot { tray: @tray, marks: @marks } }

// Makes all that has changed since `before` one step of undo.
fn Game.end_step(edit self, take before: Snapshot) {
  if before != @snapshot() { @history.record(before) }
}

// Every position in which the tray has room for this block, nearest first.
fn openings(tray: Tray, index: Int, block: Block) -> List<Block> {
  claim every opening in result { is_same_magnet(opening, block) }

  from = block.corner()
  tray.cells()
    .sorted_by(corner => (corner.x - from.x).abs() + (corner.y - from.y).abs())
    .map(corner => block.moved_to(corner))
    .filter(moved => tray.has_room(index, moved))
}
