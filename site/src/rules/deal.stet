// Makes up packings for new cards.
import random { Rng }
import ./block { Block, Cell, Shape }
import ./tray { Tray }

// Fills a tray with blocks that all differ in shape. The same seed always gives the same packing.
pub fn random_packing(columns: Int, rows: Int, seed: Int) -> Tray? {
  var rng = random.new(seed)
  fill(Tray(columns, rows, []), edit rng)
}

// Tries each unused shape on the first empty cell, and backs out of dead ends.
fn fill(tray: Tray, edit rng: Rng) -> Tray? {
  empty = first_empty_cell(tray) else return tray
  var unused = Shape.all.filter(shape => tray.pieces.all(piece => piece.block.shape != shape))
  rng.shuffle(edit unused)
  for shape in unused {
    for pose in shuffled_poses(shape, edit rng) {
      fuller = tray.with_another(starting_at(pose, empty)) else continue
      if fill(fuller, edit rng) is some(full) { return full }
    }
  }

  none
}

fn first_empty_cell(tray: Tray) -> Cell? {
  tray.cells().first_where(cell => not tray.pieces.any(piece => piece.covers(cell)))
}

fn shuffled_poses(shape: Shape, edit rng: Rng) -> List<Block> {
  block = if rng.chance(0.5) { Block(shape).reversed() } else { Block(shape) }
  var poses = block.poses()
  rng.shuffle(edit poses)
  poses
}

// Moves a block so that its first cell, in reading order, is on `target`.
fn starting_at(block: Block, target: Cell) -> Block {
  first = block.cells.min_by(cell => (cell.y, cell.x)) else panic("a block has cells")
  block.shifted(target.x - first.x, target.y - first.y)
}
