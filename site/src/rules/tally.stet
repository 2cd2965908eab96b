// Counts how many of a card's poles an attempt has right.
import ./pattern { judge }
import ./poles { Pole, cell_of, cells_with, has_pole, line_up, pole_at }
import ./tray { Tray }

pub data Tally { right: Int, bursts: Int }

// How many laid blocks have their `ours` pole on one of the card's `theirs` poles.
spec fn hits(card: Tray, theirs: Pole, attempt: Tray, ours: Pole) -> Int {
  cells_with(attempt.pieces, ours).count(cell => has_pole(card, theirs, cell))
}

// No card says which bursts are north, so it's read whichever way round suits more of the poles.
pub fn tally_poles(card: Tray, attempt: Tray) -> Tally {
  claim result.bursts == cells_with(card.pieces, :north).size + cells_with(card.pieces, :south).size
  claim result.right == max(
    hits(card, :north, attempt, :north) + hits(card, :south, attempt, :south),
    hits(card, :north, attempt, :south) + hits(card, :south, attempt, :north),
  )

  as_laid = count_on(card, :north, attempt, :north) + count_on(card, :south, attempt, :south)
  reversed = count_on(card, :north, attempt, :south) + count_on(card, :south, attempt, :north)
  Tally { right: max(as_laid, reversed), bursts: 2 * card.laid().size }
}

// How many poles of one kind in the attempt lie on those of one kind on the card.
fn count_on(card: Tray, theirs: Pole, attempt: Tray, ours: Pole) -> Int {
  claim result == hits(card, theirs, attempt, ours)

  attempt.laid()
    .map(block => if ours == :north { block.north } else { block.south })
    .count(cell => pole_at(card, cell) == theirs)
}

pub proof fn reversing_every_pole_keeps_the_tally(card: Tray, attempt: Tray) {
  claim if tally_poles(card, attempt) returns tally
      and tally_poles(card, attempt.reversed()) returns other {
    other == tally
  }

  if attempt.reversed() returns reversed {
    poles.listed_alike(reversed.pieces, :north, attempt.pieces, :south)
    poles.listed_alike(reversed.pieces, :south, attempt.pieces, :north)
  }
}

// A player has just the card's blocks. With more, all its poles could be right beside stray ones.
pub proof fn a_miss_is_never_all_right(card: Tray, attempt: Tray) {
  require attempt.laid().size <= card.laid().size
  claim if judge(card, attempt) returns verdict
      and verdict is :missed(_, _)
      and tally_poles(card, attempt) returns tally {
    tally.right < tally.bursts
  }

  // Whichever way round it's read, a full count means just the card's poles, and those win.
  a_full_count_lines_up(card, :north, attempt, :north)
  a_full_count_lines_up(card, :south, attempt, :south)
  a_full_count_lines_up(card, :north, attempt, :south)
  a_full_count_lines_up(card, :south, attempt, :north)
  if poles.has_same_poles(card, attempt) { pattern.the_cards_poles_win(card, attempt) }
}

proof fn a_full_count_lines_up(card: Tray, theirs: Pole, attempt: Tray, ours: Pole) {
  require attempt.laid().size <= card.laid().size
  claim if hits(card, theirs, attempt, ours) == card.laid().size {
    line_up(card, theirs, attempt, ours)
  }

  if hits(card, theirs, attempt, ours) == card.laid().size {
    poles.no_cell_is_listed_twice(attempt, ours)
    pigeonhole(cells_with(attempt.pieces, ours), cell => cell, cells_with(card.pieces, theirs))
    poles.just_the_poles_are_listed(card, theirs)
    poles.just_the_poles_are_listed(attempt, ours)
  }
}
