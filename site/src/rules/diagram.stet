// Reads the diagrams in which the course's packings are written.
import ./block { Block, Cell, Shape }
import ./tray { Tray }

// Each cell of one block, with its symbol: N, S or #.
type Symbols = Map<Cell, u8>

// This is none if a block in the diagram isn't one of the shapes.
pub fn parse(diagram: Str) -> Tray? {
  rows = diagram.lines()
  var symbols_by_letter = Map<u8, Symbols>()
  for y, row in rows {
    for x, word in row.words().list() {
      if word != ".." {
        symbols_by_letter.get_or_insert(word[0], Map())[Cell { x, y }] = word[1]
      }
    }
  }

  var blocks = List<Block>()
  for _, symbols in symbols_by_letter { blocks.push(try block_drawn_by(symbols)) }
  Tray.packed(rows[0].words().list().size, rows.size, blocks)
}

fn block_drawn_by(symbols: Symbols) -> Block? {
  north = try symbols.keys().first_where(cell => symbols.get(cell) == 'N')
  for shape in Shape.all {
    for pose in Block(shape).poses_either_way_round() {
      block = pose.with_north_on(north)
      has_same_cells =
        block.cells.size == symbols.size and block.cells.all(cell => symbols.has(cell))
      if has_same_cells and symbols.get(block.south) == 'S' { return block }
    }
  }

  none
}
