// Finds every packing of a card's blocks that has exactly its poles, or all of them reversed.
import ./block { Block, Cell, Shape }
import ./poles { pole_at }
import ./tray { Tray }

// Packings that differ only in which of two twins lies where are listed once.
pub fn solutions(answer: Tray) -> List<Tray> {
  shapes = answer.laid().map(block => block.shape)
  choices = answer.laid().map(block => blocks_from(block.north, shapes, answer))
  found = completions(Tray(answer.columns, answer.rows, []), choices, shapes)
  found + found.map(solution => solution.reversed())
}

// Each way to put one of these shapes on this north pole and on one of the card's south poles.
fn blocks_from(north: Cell, shapes: [Shape], answer: Tray) -> List<Block> {
  var blocks = List<Block>()
  for shape in shapes {
    for pose in Block(shape).poses_either_way_round() {
      block = pose.with_north_on(north)
      if pole_at(answer, block.south) != :south { continue }
      covers_no_other = block.cells.count(cell => pole_at(answer, cell) is not none) == 2
      if covers_no_other and not blocks.any(other => other.looks_like(block)) { blocks.push(block) }
    }
  }

  blocks
}

// Each way to add one block from every list of choices, using no shape more often than it's listed.
fn completions(tray: Tray, choices: [List<Block>], shapes: [Shape]) -> List<Tray> {
  var found = List<Tray>()
  for block in choices.first() else return [tray] {
    used = tray.pieces.count(piece => piece.block.shape == block.shape)
    if used == shapes.count(shape => shape == block.shape) { continue }
    fuller = tray.with_another(block) else continue
    found.append(completions(fuller, choices[1..], shapes))
  }

  found
}
