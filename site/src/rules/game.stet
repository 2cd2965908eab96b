// One card being played: the player's moves, and what the paper showed when it was last tapped.
import extra/undo { History }
import ./block { Block, Cell }
import ./card { Card }
import ./pattern { Verdict, judge }
import ./tray { Piece, Tray }

pub type Twist = turn | flip | swap_poles

// Filings stay as they fell until the next tap, even if the blocks have moved since.
pub data Settling { tray: Tray, verdict: Verdict }

pub type Game {
  pub readonly card: Card,
  pub readonly tray: Tray,
  pub readonly selected: Int? = none,
  pub readonly settled: Settling? = none,
  // How many arrangements have been tried. The count stops when the card is won.
  pub readonly taps: Int = 0,
  pub readonly is_won: Bool = false,
  history: History<Tray>,
}

pub fn Game.new(take card: Card) -> Game {
  Game { tray: card.starting_tray(), card, history: History<Tray>.new() }
}

pub fn Game.selected_piece(self) -> Piece? { @tray.pieces[try @selected] }

// This is none if the blocks have changed since the last tap.
pub fn Game.verdict(self) -> Verdict? {
  settled = try @settled
  if settled.tray.looks_like(@tray) { settled.verdict } else { none }
}

// From a tap until the player next reaches for a block.
pub fn Game.is_showing_pattern(self) -> Bool { @selected is none and @verdict() is not none }

// A hand holds one block, so one that's still in it goes back to the rack.
pub fn Game.select(edit self, index: Int?) {
  if @held() is some(held) and index != held { @tray.put_on_rack(held, @tray.pieces[held].block) }
  @selected = index
}

pub fn Game.held(self) -> Int? { @tray.pieces.find_where(piece => piece.place == :in_hand) }

pub fn Game.tap(edit self) {
  // A tap wins just when the pattern matches, and a win is never taken away.
  claim @is_won == (old @is_won or judge(@card.answer, @tray) is :matched(_))

  @select(none)
  is_new_try = @verdict() is none and not @tray.laid().is_empty()
  if is_new_try and not @is_won { @taps += 1 }
  verdict = judge(@card.answer, @tray)
  @settled = Settling { tray: @tray, verdict }
  if verdict is :matched(_) { @is_won = true }
}

// Lays the selected block with its corner on a cell, or returns false if there's no room there.
pub fn Game.lay_at(edit self, corner: Cell) -> Bool {
  index = @selected else return false
  block = @tray.pieces[index].block.moved_to(corner)
  if not @tray.has_room(index, block) { return false }
  @lay_or_hold(index, block)
  true
}

pub fn Game.take_out(edit self) {
  index = @selected else return
  @put_on_rack(index, @tray.pieces[index].block)
}

// A block in the tray shuffles over if it has to. If it fits nowhere near, it stays in the hand, so
// that it can be twisted again.
pub fn Game.twist(edit self, twist: Twist) {
  index = @selected else return
  piece = @tray.pieces[index]
  twisted = match twist {
    :turn => piece.block.turned()
    :flip => piece.block.flipped()
    :swap_poles => piece.block.reversed()
  }

  if piece.place == :on_rack { return @put_on_rack(index, twisted) }
  nearby = openings(@tray, index, twisted).filter(opening => opening.overlaps(piece.block))
  @lay_or_hold(index, nearby.first() else twisted)
}

// Moves the selected block by a cell. One on the rack comes into the tray instead.
pub fn Game.nudge(edit self, right: Int, down: Int) {
  index = @selected else return
  piece = @tray.pieces[index]
  if piece.place == :on_rack {
    entering = piece.block.moved_to(Cell { x: 0, y: 0 })
    @lay_or_hold(index, openings(@tray, index, entering).first() else entering)
  } else {
    @lay_or_hold(index, @tray.within_walls(piece.block.shifted(right, down)))
  }
}

pub fn Game.reverse_every_pole(edit self) {
  @history.change(edit @tray, tray => tray = tray.reversed())
}

pub fn Game.empty_tray(edit self) {
  start = @card.starting_tray()
  @history.change(edit @tray, tray => tray = start)
  @selected = none
}

pub fn Game.can_undo(self) -> Bool { @history.can_undo() }

pub fn Game.undo(edit self) {
  @history.undo(edit @tray)
  if @held() is some(held) { @selected = held }
}

fn Game.lay_or_hold(edit self, index: Int, block: Block) {
  @history.change(edit @tray, tray => if not tray.lay(index, block) { tray.hold(index, block) })
}

fn Game.put_on_rack(edit self, index: Int, block: Block) {
  @history.change(edit @tray, tray => tray.put_on_rack(index, block))
}

// Every position in which the tray has room for this block, nearest first.
fn openings(tray: Tray, index: Int, block: Block) -> List<Block> {
  from = block.corner()
  tray.cells()
    .sorted_by(corner => (corner.x - from.x).abs() + (corner.y - from.y).abs())
    .map(corner => block.moved_to(corner))
    .filter(moved => tray.has_room(index, moved))
}
