// Where the poles in a tray are, whichever blocks carry them.
import ./block { Cell }
import ./tray { Piece, Tray, is_same_answer }

pub type Pole = north | south

pub spec fn cell_of(piece: Piece, pole: Pole) -> Cell {
  if pole == :north { piece.block.north } else { piece.block.south }
}

pub spec fn has_pole(tray: Tray, pole: Pole, cell: Cell) -> Bool {
  any piece in tray.pieces { piece.place == :in_tray and cell_of(piece, pole) == cell }
}

// The cells that have this kind of pole.
pub spec fn cells_with(pieces: [Piece], pole: Pole) -> [Cell] {
  pieces.filter(piece => piece.place == :in_tray).map(piece => cell_of(piece, pole))
}

// Whether one kind of pole on the card is on just the same cells as one kind in the attempt.
pub spec fn line_up(card: Tray, theirs: Pole, attempt: Tray, ours: Pole) -> Bool {
  every cell: Cell {
    has_pole(card, theirs, cell) == has_pole(attempt, ours, cell)
  }
}

// The attempt has the card's poles and no others, either all as they are or all reversed.
pub spec fn has_same_poles(card: Tray, attempt: Tray) -> Bool {
  (line_up(card, :north, attempt, :north) and line_up(card, :south, attempt, :south))
    or (line_up(card, :north, attempt, :south) and line_up(card, :south, attempt, :north))
}

pub fn pole_at(tray: Tray, cell: Cell) -> Pole? {
  claim (result == :north) == has_pole(tray, :north, cell)
  claim (result == :south) == has_pole(tray, :south, cell)

  for piece in tray.pieces {
    if piece.place != :in_tray { continue }
    if piece.block.north == cell { return :north }
    if piece.block.south == cell { return :south }
  }

  none
}

pub proof fn the_same_answer_has_the_same_poles(first: Tray, second: Tray) {
  require is_same_answer(first, second)
  claim has_same_poles(first, second)
}

pub proof fn reversing_gives_the_same_poles(tray: Tray) {
  claim has_same_poles(tray, tray.reversed())
}

// No cell has two poles, so poles that line up differ only in their order.
pub proof fn only_the_order_differs(card: Tray, theirs: Pole, attempt: Tray, ours: Pole) {
  require line_up(card, theirs, attempt, ours)
  claim is_permutation(cells_with(card.pieces, theirs), cells_with(attempt.pieces, ours))

  prove every cell: Cell {
    cells_with(card.pieces, theirs).count_of(cell)
      == cells_with(attempt.pieces, ours).count_of(cell)
  } by {
    listed_once(card, theirs, cell, card.pieces.size)
    listed_once(attempt, ours, cell, attempt.pieces.size)
  }
}

pub proof fn no_cell_is_listed_twice(tray: Tray, pole: Pole) {
  claim cells_with(tray.pieces, pole).all_distinct(cell => cell)
}

pub proof fn just_the_poles_are_listed(tray: Tray, pole: Pole) {
  claim every cell: Cell {
    cells_with(tray.pieces, pole).has(cell) == has_pole(tray, pole, cell)
  }
}

pub proof fn listed_alike(first: [Piece], theirs: Pole, second: [Piece], ours: Pole) {
  require first.size == second.size
  require every i, piece in first {
    piece.place == second[i].place and cell_of(piece, theirs) == cell_of(second[i], ours)
  }

  claim cells_with(first, theirs) == cells_with(second, ours)

  last = first.size - 1
  if last >= 0 {
    listed_alike(first[..last], theirs, second[..last], ours)
    prove cells_with(first, theirs)
      == cells_with(first[..last], theirs) + cells_with([first[last]], theirs)
  }
}

proof fn listed_once(tray: Tray, pole: Pole, cell: Cell, count: Int) {
  require 0 <= count <= tray.pieces.size

  spec is_there = any piece in tray.pieces[..count] {
    piece.place == :in_tray and cell_of(piece, pole) == cell
  }

  claim cells_with(tray.pieces[..count], pole).count_of(cell) == if is_there { 1 } else { 0 }

  last = count - 1
  if last >= 0 {
    listed_once(tray, pole, cell, last)
    prove cells_with(tray.pieces[..count], pole)
      == cells_with(tray.pieces[..last], pole) + cells_with([tray.pieces[last]], pole)
  }
}
