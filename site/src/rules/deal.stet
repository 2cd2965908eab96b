// Makes up packings for new cards.
import random { Rng }
import ./block { Block, Cell, Shape }
import ./tray { Tray }

// Fills a tray with blocks that all differ in shape. The same seed always gives the same packing.
pub fn random_packing(columns: Int, rows: Int, seed: Int) -> Tray? {
  var rng = random.new(seed)
  fill(Tray(columns, rows, []), edit rng)
}

// Tries each unused shape on the first empty cell, and backs out of dead ends.
fn fill(tray: Tray, edit rng: Rng) -> Tray? {
  empty_cells = tray.cells().filter(cell => not tray.pieces.any(piece => piece.covers(cell)))
  empty = empty_cells.first() else return tray
  var unused = Shape.all.filter(shape => tray.pieces.all(piece => piece.block.shape != shape))
  if not can_add_up(unused, empty_cells.size) or has_lone_cell(empty_cells) { return none }
  rng.shuffle(edit unused)
  for shape in unused {
    for pose in distinct_poses(shape, empty, edit rng) {
      fuller = tray.with_another(pose) else continue
      if fill(fuller, edit rng) is some(full) { return full }
    }
  }

  none
}

// Whether some of these shapes have exactly this many cells between them.
fn can_add_up(shapes: [Shape], area: Int) -> Bool {
  if area <= 0 or shapes.is_empty() { return area == 0 }
  size = shapes[0].picture.bytes.count(symbol => symbol is 'N' | '#' | 'S')
  can_add_up(shapes[1..], area - size) or can_add_up(shapes[1..], area)
}

// No block can fill a cell that's walled in by itself.
fn has_lone_cell(cells: [Cell]) -> Bool {
  cells.any(cell => cells.all(other => (cell.x - other.x).abs() + (cell.y - other.y).abs() != 1))
}

// The ways to lay a shape from a cell, in a random order. Of poses that cover the same cells only
// one is kept, or the search would walk into each dead end many times over.
fn distinct_poses(shape: Shape, start: Cell, edit rng: Rng) -> List<Block> {
  block = if rng.chance(0.5) { Block(shape).reversed() } else { Block(shape) }
  var poses = block.poses()
  rng.shuffle(edit poses)
  var distinct = List<Block>()
  for pose in poses {
    laid = starting_at(pose, start)
    if not distinct.any(other => other.has_same_cells(laid)) { distinct.push(laid) }
  }

  distinct
}

// Moves a block so that its first cell, in reading order, is on `target`.
fn starting_at(block: Block, target: Cell) -> Block {
  first = block.cells.min_by(cell => (cell.y, cell.x)) else panic("a block has cells")
  block.shifted(target.x - first.x, target.y - first.y)
}
