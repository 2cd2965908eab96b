// Chooses the block that a hint lays.
//
// Hints never undo each other. Each adds one block to a solution that kept the most, and moves none
// that it kept. So every solution that keeps the most afterward has that block, and those before
// it.
import ./block { Block }
import ./pencil { Marks }
import ./poles { pole_at }
import ./solutions { solutions }
import ./tray { Piece, Tray }

// The piece at `index` is to be laid as `block`, which is one of `solution`'s.
pub data Hint { index: Int, block: Block, solution: Tray }

// No two shapes have the same outline, so a block's cells tell its shape.
pub fn keeps(solution: Tray, piece: Piece) -> Bool {
  piece.place == :in_tray and solution.has_block(piece.block)
}

// This is for a tray that isn't yet a solution.
pub fn next_hint(answer: Tray, tray: Tray, marks: Marks) -> Hint {
  // It's a block of a solution that the tray lacks, and takes a spare piece of the same shape.
  claim result.is_new_to(tray)

  var hints = List<Hint>()
  for solution in solutions(answer) {
    invariant every hint in hints { hint.is_new_to(tray) }

    for block in solution.laid() {
      if tray.has_block(block) { continue }
      hints.push(Hint { index: spare_piece(tray, solution, block), block, solution })
    }
  }

  hints.min_by(hint => hint.rank(tray, marks)) else panic("a tray can't be every solution")
}

spec fn Hint.is_new_to(self, tray: Tray) -> Bool {
  @solution.pieces.has(Piece { block: @block, place: :in_tray })
    and not tray.has_block(@block)
    and tray.pieces.get(@index) is some(used)
    and used.block.shape == @block.shape
    and not keeps(@solution, used)
}

fn Hint.rank(self, tray: Tray, marks: Marks) -> (Int, Int, Int, Int, Int, Int) {
  kept = tray.pieces.count(piece => keeps(@solution, piece))
  agreed = marks.count((cell, pole) => pole_at(@solution, cell) == pole)
  (-kept, -agreed, @block.north.y, @block.north.x, @block.south.y, @block.south.x)
}

// The first piece of this block's shape that the solution doesn't keep, preferring a laid one.
fn spare_piece(tray: Tray, solution: Tray, block: Block) -> Int {
  tray.pieces.find_where(piece => is_spare(piece, solution, block) and piece.place == :in_tray)
    else tray.pieces.find_where(piece => is_spare(piece, solution, block))
    else panic("a solution has just the card's blocks")
}

fn is_spare(piece: Piece, solution: Tray, block: Block) -> Bool {
  piece.block.shape == block.shape and not keeps(solution, piece)
}
