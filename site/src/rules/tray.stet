// The tray and its blocks. Only this file can change one, so only this file has to keep blocks
// apart.
import json { Json }
import ./block { Block, Cell, is_look_alike }

// A block that's in the hand is held above the tray. It takes up no cell, and adds nothing to the
// field.
pub type Place = on_rack | in_hand | in_tray

pub data Piece { block: Block, place: Place }

// How many cells lie along one of a tray's sides.
pub type Side = Int where it > 0

pub type Tray {
  pub readonly columns: Side,
  pub readonly rows: Side,
  pub readonly pieces: List<Piece>,
}
  // No block hangs over the edge.
  claim every piece in @pieces {
    if piece.place == :in_tray {
      every cell in piece.block.cells { 0 <= cell.x < @columns and 0 <= cell.y < @rows }
    }
  }
  // No two blocks share a cell.
  // allow(slow-guard): A tray has a few blocks, and is only read from the player's own browser.
  claim every i, a in @pieces {
    every j, b in @pieces {
      if i != j and a.place == :in_tray and b.place == :in_tray {
        every cell in a.block.cells { not b.block.cells.has(cell) }
      }
    }
  }

// A tray that breaks those claims can't be read.
pub Tray is Json

// No pole lies beyond the wall, or on another block.
pub proof fn poles_have_cells_to_themselves(tray: Tray) {
  claim every i, piece in tray.pieces {
    every pole in [piece.block.north, piece.block.south] {
      if piece.place == :in_tray {
        0 <= pole.x < tray.columns
          and 0 <= pole.y < tray.rows
          and every j, other in tray.pieces { other.covers(pole) == (i == j) }
      }
    }
  }
}

// An empty tray, with the blocks on its rack.
pub fn Tray.new(columns: Side, rows: Side, blocks: [Block]) -> Tray {
  claim result.columns == columns and result.rows == rows
  claim result.pieces.size == blocks.size
  claim every i, block in blocks { result.pieces[i] == Piece { block, place: :on_rack } }

  Tray { columns, rows, pieces: blocks.map(block => Piece { block, place: :on_rack }) }
}

// Every cell, in reading order.
pub fn Tray.cells(self) -> List<Cell> {
  claim every cell: Cell {
    result.has(cell) == (0 <= cell.x < @columns and 0 <= cell.y < @rows)
  }

  cells = List.filled_by(@columns * @rows, i => Cell { x: i % @columns, y: i / @columns })
  prove every cell: Cell {
    if @has_cell(cell) { cells.has(cell) }
  } by {
    prove cells[cell.y * @columns + cell.x] == cell
  }

  cells
}

pub fn Tray.has_cell(self, cell: Cell) -> Bool { 0 <= cell.x < @columns and 0 <= cell.y < @rows }

pub fn Piece.covers(self, cell: Cell) -> Bool { @place == :in_tray and @block.cells.has(cell) }

// Whether the piece at `index` could have this cell. It may be lying there already.
fn Tray.is_free_for(self, index: Int, cell: Cell) -> Bool {
  for other, piece in @pieces {
    if other != index and piece.covers(cell) { return false }
  }

  @has_cell(cell)
}

pub fn Tray.has_room(self, index: Int, block: Block) -> Bool {
  block.cells.all(cell => @is_free_for(index, cell))
}

// Lays the piece at `index` in the tray as `block`, or returns false if there's no room for that.
pub fn Tray.lay(edit self, index: Int, block: Block) -> Bool {
  require 0 <= index < @pieces.size
  spec is_inside = every cell in block.cells {
    0 <= cell.x < old @columns and 0 <= cell.y < old @rows
  }

  spec is_clear = every other, piece in old @pieces {
    if other != index and piece.place == :in_tray {
      every cell in block.cells { not piece.block.cells.has(cell) }
    }
  }

  claim result == (is_inside and is_clear)
  claim if result { @pieces[index] == Piece { block, place: :in_tray } }
  claim every other, piece in old @pieces { other == index or @pieces[other] == piece }
  claim if not result { identical(self, old self) }

  if not @has_room(index, block) { return false }
  @pieces[index] = Piece { block, place: :in_tray }
  true
}

pub spec fn is_forced_in(was: Tray, now: Tray, index: Int, block: Block) -> Bool {
  0 <= index < was.pieces.size
    and now.pieces.size == was.pieces.size
    and every i, piece in was.pieces {
      if i == index {
        now.pieces[i] == Piece { block, place: :in_tray }
      } else if piece.place == :in_hand or (any cell in block.cells { piece.covers(cell) }) {
        now.pieces[i] == Piece { ..piece, place: :on_rack }
      } else {
        now.pieces[i] == piece
      }
    }
}

// Lays the piece at `index` as `block`. Any other that's in its way, or held, goes to the rack.
pub fn Tray.force_in(edit self, index: Int, block: Block) {
  claim is_forced_in(old self, self, index, block)

  for other in 0..@pieces.size {
    piece = @pieces[other]
    if piece.place == :in_hand or piece.block.overlaps(block) { @put_on_rack(other, piece.block) }
  }

  if not @lay(index, block) { panic("the block crosses the tray's wall") }
}

pub fn Tray.hold(edit self, index: Int, block: Block) {
  @pieces[index] = Piece { block, place: :in_hand }
}

pub fn Tray.put_on_rack(edit self, index: Int, block: Block) {
  @pieces[index] = Piece { block, place: :on_rack }
}

// The same packing with nothing held. Blocks on the rack forget where they last lay.
pub fn Tray.put_away(self) -> Tray {
  claim is_same_packing(result, self)

  Tray { ..self, pieces: @pieces.map(piece => piece.put_away()) }
}

fn Piece.put_away(self) -> Piece {
  if @place == :in_tray { return self }
  Piece { block: @block.moved_to(Cell { x: 0, y: 0 }), place: :on_rack }
}

// The same packing with every pole reversed.
pub fn Tray.reversed(self) -> Tray {
  claim result.pieces.size == @pieces.size
  claim every i, piece in result.pieces {
    piece.block.north == @pieces[i].block.south and piece.block.south == @pieces[i].block.north
  }

  claim result.columns == @columns and result.rows == @rows
  claim every i, piece in result.pieces {
    piece.place == @pieces[i].place and piece.block.cells == @pieces[i].block.cells
  }

  Tray { ..self, pieces: @pieces.map(piece => Piece { ..piece, block: piece.block.reversed() }) }
}

// A tray with each block lying where it is, or none if they don't fit like that.
pub fn Tray.packed(columns: Side, rows: Side, blocks: [Block]) -> Tray? {
  var tray = Tray(columns, rows, [])
  for block in blocks { tray = try tray.with_another(block) }
  tray
}

// This tray with one more block lying in it, or none if there's no room for that.
pub fn Tray.with_another(self, block: Block) -> Tray? {
  if not @has_room(@pieces.size, block) { return none }
  Tray { ..self, pieces: copy @pieces + [Piece { block, place: :in_tray }] }
}

// The blocks that are in the tray.
pub fn Tray.laid(self) -> List<Block> {
  @pieces.filter(piece => piece.place == :in_tray).map(piece => piece.block)
}

// Each block that's in `part` has a look-alike in `whole`.
spec fn is_part_of(part: Tray, whole: Tray) -> Bool {
  every piece in part.pieces {
    if piece.place == :in_tray {
      any twin in whole.pieces {
        twin.place == :in_tray and is_look_alike(twin.block, piece.block)
      }
    }
  }
}

pub spec fn is_same_packing(a: Tray, b: Tray) -> Bool { is_part_of(a, b) and is_part_of(b, a) }

// Unlike `==`, this ignores the rack, how each block got there, and which of two twins lies where.
pub fn Tray.looks_like(self, other: Tray) -> Bool {
  claim result == is_same_packing(self, other)

  @has_blocks_of(other) and other.has_blocks_of(self)
}

// Filings have no arrows, so a packing is the same answer with every pole reversed.
pub spec fn is_same_answer(a: Tray, b: Tray) -> Bool {
  is_same_packing(a, b) or is_same_packing(a.reversed(), b)
}

pub proof fn only_the_packings_are_compared(a: Tray, b: Tray, like_a: Tray, like_b: Tray) {
  require is_same_packing(like_a, a) and is_same_packing(like_b, b)
  claim is_same_answer(like_a, like_b) == is_same_answer(a, b)

  like_packings_compare_alike(a, b, like_a, like_b)
  like_packings_compare_alike(a.reversed(), b, like_a.reversed(), like_b)
}

proof fn like_packings_compare_alike(a: Tray, b: Tray, like_a: Tray, like_b: Tray) {
  require is_same_packing(like_a, a) and is_same_packing(like_b, b)
  claim is_part_of(like_a, like_b) == is_part_of(a, b)
  claim is_part_of(like_b, like_a) == is_part_of(b, a)
}

pub fn Tray.counts_as(self, other: Tray) -> Bool {
  claim result == is_same_answer(self, other)

  @looks_like(other) or @reversed().looks_like(other)
}

fn Tray.has_blocks_of(self, other: Tray) -> Bool {
  claim result == is_part_of(other, self)

  other.pieces.all(piece => piece.place != :in_tray or @has_block(piece.block))
}

pub fn Tray.has_block(self, block: Block) -> Bool {
  @pieces.any(piece => piece.place == :in_tray and piece.block.looks_like(block))
}

// Brings a block back over the tray, as far as its size allows.
pub fn Tray.within_walls(self, block: Block) -> Block {
  corner = block.corner()
  block.moved_to(Cell {
    x: max(0, min(corner.x, @columns - block.width())),
    y: max(0, min(corner.y, @rows - block.height())),
  })
}
