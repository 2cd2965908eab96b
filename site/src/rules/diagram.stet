// Reads the diagrams in which the course's packings are written.
import ./block { Block, Cell, Shape }
import ./tray { Tray }

// Each cell of one block, with its mark.
type Marks = Map<Cell, u8>

// This is none if a block in the diagram isn't one of the shapes.
pub fn parse(diagram: Str) -> Tray? {
  rows = diagram.lines()
  var marks_by_letter = Map<u8, Marks>()
  for y, row in rows {
    for x, word in row.words().list() {
      if word != ".." {
        marks_by_letter.get_or_insert(word[0], Map())[Cell { x, y }] = word[1]
      }
    }
  }

  var blocks = List<Block>()
  for _, marks in marks_by_letter { blocks.push(try block_marked(marks)) }
  Tray.packed(rows[0].words().list().size, rows.size, blocks)
}

fn block_marked(marks: Marks) -> Block? {
  north = try marks.keys().first_where(cell => marks.get(cell) == 'N')
  for shape in Shape.all {
    for pose in Block(shape).poses_either_way_round() {
      block = pose.with_north_on(north)
      has_same_cells = block.cells.size == marks.size and block.cells.all(cell => marks.has(cell))
      if has_same_cells and marks.get(block.south) == 'S' { return block }
    }
  }

  none
}
