// The player's notes of which bursts are north and which are south.
import ./block { Cell }
import ./poles { Pole }

pub type Marks = Map<Cell, Pole>

// Marks a cell N, then S, and then clears it.
pub fn cycle(edit marks: Marks, cell: Cell) {
  match marks.get(cell) {
    none => marks[cell] = :north
    some(:north) => marks[cell] = :south
    some(:south) => _ = marks.swap_remove(cell)
  }
}

pub fn swap_all(edit marks: Marks) {
  for _, edit pole in marks {
    pole = if pole == :north { :south } else { :north }
  }
}
