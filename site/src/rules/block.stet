// The magnets, and the ways in which one can be turned and moved.
import json { Json }

// A cell of the tray, counted from its top left corner.
pub data Cell { x: Int, y: Int }

// The name that the page prints along its edges, such as "B3".
pub fn Cell.label(self) -> Text { "{column_letter(@x)}{@y + 1}" }

pub fn column_letter(column: Int) -> Text { "{Char(u8(Int('A') + column))}" }

// A picture has a slash between its rows. N and S are the poles, and # is plain metal.
pub table Shape | picture: Str {
  domino        | "NS"
  bar           | "N#S"
  elbow         | "N#/.S"
  rod           | "N##S"
  square        | "N#/#S"
  hook          | "N##/..S"
  tee           | "N##/.S."
  zigzag        | "N#./.#S"
  horseshoe     | "N.S/###"
  boot          | "N#./##S"
  corner        | "N../#../##S"
}

// A magnet in one position. Only this file can make one, but one that's read from JSON may be bent.
pub type Block {
  pub readonly shape: Shape,
  pub readonly cells: List<Cell>,
  pub readonly north: Cell,
  pub readonly south: Cell,
}
  // Its poles are in the middles of two of its own cells.
  claim @cells.has(@north) and @cells.has(@south) and @north != @south

pub Block is Json

// The block as its picture shows it.
pub fn Block.new(shape: Shape) -> Block {
  claim result.shape == shape

  rows = shape.picture.split('/').list()
  cells = cells_drawn(rows)
  north = cells.first_where(cell => rows[cell.y][cell.x] == 'N') else panic("a picture has an N")
  south = cells.first_where(cell => rows[cell.y][cell.x] == 'S') else panic("a picture has an S")
  Block { shape, cells, north, south }
}

fn cells_drawn(rows: [Str]) -> List<Cell> {
  var cells = List<Cell>()
  for y, row in rows {
    for x, symbol in row.bytes {
      if symbol != '.' { cells.push(Cell { x, y }) }
    }
  }

  cells
}

// The top left cell of the smallest rectangle that holds the block.
pub fn Block.corner(self) -> Cell {
  Cell { x: @least(cell => cell.x), y: @least(cell => cell.y) }
}

pub fn Block.width(self) -> Int { @greatest(cell => cell.x) - @corner().x + 1 }
pub fn Block.height(self) -> Int { @greatest(cell => cell.y) - @corner().y + 1 }

fn Block.least(self, measure: fn(Cell) -> Int) -> Int {
  @cells.map(measure).min() else panic("a block has cells")
}

fn Block.greatest(self, measure: fn(Cell) -> Int) -> Int {
  @cells.map(measure).max() else panic("a block has cells")
}

pub fn Block.overlaps(self, other: Block) -> Bool { @cells.any(cell => other.cells.has(cell)) }

pub spec fn is_look_alike(a: Block, b: Block) -> Bool {
  a.north == b.north
    and a.south == b.south
    and every cell: Cell { a.cells.has(cell) == b.cells.has(cell) }
}

// Unlike `==`, this ignores the order of the cells, which depends on how a block was turned.
pub fn Block.looks_like(self, other: Block) -> Bool {
  claim result == is_look_alike(self, other)

  @north == other.north and @south == other.south and @has_same_cells(other)
}

pub fn Block.has_same_cells(self, other: Block) -> Bool {
  @cells.all(cell => other.cells.has(cell)) and other.cells.all(cell => @cells.has(cell))
}

// Two cells are as many steps apart as two others, along the same axes or with those exchanged.
spec fn are_as_far_apart(a: Cell, b: Cell, c: Cell, d: Cell) -> Bool {
  (across, down) = ((a.x - b.x).abs(), (a.y - b.y).abs())
  (other_across, other_down) = ((c.x - d.x).abs(), (c.y - d.y).abs())
  (across == other_across and down == other_down) or (across == other_down and down == other_across)
}

// The block hasn't been bent, stretched or given other cells for its poles.
pub spec fn is_same_magnet(now: Block, was: Block) -> Bool {
  opaque

  now.shape == was.shape and now.cells.size == was.cells.size and every i, cell in now.cells {
    (cell == now.north or cell == now.south)
        == (was.cells[i] == was.north or was.cells[i] == was.south)
      and every j, other in now.cells { are_as_far_apart(cell, other, was.cells[i], was.cells[j]) }
  }
}

pub proof fn two_moves_keep_a_magnet(last: Block, between: Block, first: Block) {
  about is_same_magnet(last, between), is_same_magnet(between, first)
  claim if is_same_magnet(last, between) and is_same_magnet(between, first) {
    is_same_magnet(last, first)
  }
}

pub fn Block.shifted(self, right: Int, down: Int) -> Block {
  claim is_same_magnet(result, self)

  @mapped(cell => Cell { x: cell.x + right, y: cell.y + down })
}

pub fn Block.moved_to(self, corner: Cell) -> Block {
  claim is_same_magnet(result, self)

  from = @corner()
  @shifted(corner.x - from.x, corner.y - from.y)
}

pub fn Block.with_north_on(self, cell: Cell) -> Block {
  @shifted(cell.x - @north.x, cell.y - @north.y)
}

// A quarter turn clockwise, about the block's middle as nearly as whole cells allow. The division
// rounds toward zero, so four turns bring the block back to where it began.
pub fn Block.turned(self) -> Block {
  claim is_same_magnet(result, self)

  slack = (@width() - @height()) / 2
  @mapped(cell => Cell { x: -cell.y, y: cell.x }).moved_to(@corner()).shifted(slack, -slack)
}

// The block turned over like a page, so that its left becomes its right.
pub fn Block.flipped(self) -> Block {
  claim is_same_magnet(result, self)

  @mapped(cell => Cell { x: -cell.x, y: cell.y }).moved_to(@corner())
}

// The block on the same cells, with north and south swapped.
pub fn Block.reversed(self) -> Block {
  claim result.north == @south and result.south == @north
  claim result.cells == @cells and is_same_magnet(result, self)

  Block { ..copy self, north: @south, south: @north }
}

// The eight ways to turn and flip the block, some of which may look alike.
pub fn Block.poses(self) -> List<Block> {
  claim every pose in result { is_same_magnet(pose, self) }

  var poses: List<Block> = [self, @flipped()]
  for earlier in 0..6 { poses.push(poses[earlier].turned()) }
  poses
}

// Those eight, and then the same with the poles swapped.
pub fn Block.poses_either_way_round(self) -> List<Block> {
  claim every pose in result { is_same_magnet(pose, self) }

  @poses() + @reversed().poses()
}

inline fn Block.mapped(self, move: fn(Cell) -> Cell) -> Block {
  Block { shape: @shape, cells: @cells.map(move), north: move(@north), south: move(@south) }
}
