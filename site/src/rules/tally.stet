// Counts how many of a card's poles an attempt has right.
import ./poles { Pole, pole_at }
import ./tray { Tray }

pub data Tally { right: Int, bursts: Int }

// No card says which bursts are north, so it's read whichever way round suits more of the poles.
pub fn tally_poles(card: Tray, attempt: Tray) -> Tally {
  as_laid = count_on(card, :north, attempt, :north) + count_on(card, :south, attempt, :south)
  reversed = count_on(card, :north, attempt, :south) + count_on(card, :south, attempt, :north)
  Tally { right: max(as_laid, reversed), bursts: 2 * card.laid().size }
}

// How many poles of one kind in the attempt lie on those of one kind on the card.
fn count_on(card: Tray, theirs: Pole, attempt: Tray, ours: Pole) -> Int {
  attempt.laid()
    .map(block => if ours == :north { block.north } else { block.south })
    .count(cell => pole_at(card, cell) == theirs)
}
