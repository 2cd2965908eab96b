// Where things are on the workbench, which is the sheet with a rack of blocks below it.
import ../rules/block { Block, Cell }
import ../rules/game { Twist, twisted }
import ../rules/tray { Tray }
import ./sheet { Grid, Vector, block_center, cell_center, sheet_height, sheet_width }

pub const bench_height = 600.0
pub const rack_top = 492.0

const largest_rack_cell = 30.0
const rack_padding = 12.0

// A block in the hand is held askew, so that nobody takes it to be lying in the tray.
pub const hand_tilt = -0.09
pub const hand_offset = Vector { x: -8.0, y: -12.0 }

// Each pole is drawn as a disc with its letter on it. The radius is in cells.
pub const disc_radius = 0.27
const least_gap_beside_disc = 8.0

// Where a block's middle is drawn, and how large its cells are there.
pub data Station { center: Vector, cell_size: F64 }

// A block that's being dragged, with where its middle is and where the pointer holds it.
pub data Carried { index: Int, twists: List<Twist> = [], center: Vector, held_at: Vector }

pub fn Carried.block(self, tray: Tray) -> Block { twisted(tray.pieces[@index].block, @twists) }

// The width of a block's slot, in cells. It doesn't change when the block is turned.
fn slot_width(block: Block) -> F64 { F64(max(block.width(), block.height())) + 0.7 }

pub fn rack_station(tray: Tray, index: Int) -> Station {
  widths = tray.pieces.map(piece => slot_width(piece.block))
  fits_across = (sheet_width - rack_padding) / widths.sum()
  fits_down = (bench_height - rack_top) / (widths.max() else panic("a card has blocks"))
  cell_size = min(largest_rack_cell, min(fits_across, fits_down))
  from_middle = widths[..index].sum() + (widths[index] - widths.sum()) / 2.0
  x = sheet_width / 2.0 + from_middle * cell_size
  Station { center: Vector { x, y: (rack_top + bench_height) / 2.0 }, cell_size }
}

pub fn tray_station(grid: Grid, block: Block) -> Station {
  Station { center: grid.spot(block_center(block)), cell_size: grid.cell_size }
}

// Where a held block is before it's set askew. That's over its cells, or as near to them as keeps
// both its discs on the bench.
pub fn hand_station(grid: Grid, block: Block) -> Station {
  var station = tray_station(grid, block)
  inset = disc_radius * grid.cell_size + least_gap_beside_disc
  for pole in [block.north, block.south] {
    arm = (cell_center(pole) - block_center(block)) * grid.cell_size
    disc = station.center + hand_offset + arm.rotated(hand_tilt)
    station.center.x += disc.x.clamp(inset, sheet_width - inset) - disc.x
    station.center.y += disc.y.clamp(inset, bench_height - inset) - disc.y
  }

  station
}

// The left and right edges of a block's slot on the rack.
pub fn slot_edges(tray: Tray, index: Int) -> (F64, F64) {
  station = rack_station(tray, index)
  half = slot_width(tray.pieces[index].block) * station.cell_size / 2.0
  (station.center.x - half, station.center.x + half)
}

pub fn is_on_sheet(spot: Vector) -> Bool {
  0.0 <= spot.x < sheet_width and 0.0 <= spot.y < sheet_height
}

pub fn is_on_cell(tray: Tray, spot: Vector) -> Bool {
  tray.has_cell(cell_holding(Grid(tray).cells_to(spot)))
}

// The piece that a press here takes hold of. On the rack, its whole slot counts.
pub fn piece_at(tray: Tray, spot: Vector) -> Int? {
  grid = Grid(tray)
  for index, piece in tray.pieces {
    if piece.place == :in_hand and is_on_held_block(grid, piece.block, spot) { return index }
  }

  if is_on_sheet(spot) {
    return tray.pieces.find_where(piece => piece.covers(cell_holding(grid.cells_to(spot))))
  }

  for index, piece in tray.pieces {
    (left, right) = slot_edges(tray, index)
    if piece.place == :on_rack and left <= spot.x < right { return index }
  }

  none
}

// The part of the sheet that it's held over counts too, since its shadow falls there.
fn is_on_held_block(grid: Grid, block: Block, spot: Vector) -> Bool {
  from_middle = spot - hand_station(grid, block).center
  reaches(grid, block, (from_middle - hand_offset).rotated(-hand_tilt))
    or (is_on_sheet(spot) and reaches(grid, block, from_middle))
}

fn reaches(grid: Grid, block: Block, from_middle: Vector) -> Bool {
  block.cells.has(cell_holding(block_center(block) + from_middle * (1.0 / grid.cell_size)))
}

fn cell_holding(cells: Vector) -> Cell {
  Cell { x: cells.x.floor().to_int_clamped(), y: cells.y.floor().to_int_clamped() }
}

// The whole cells that a dragged block would drop onto, or none if the pointer is off the sheet.
pub fn landing(tray: Tray, carried: Carried) -> Block? {
  if not is_on_sheet(carried.held_at) { return none }
  block = carried.block(tray)
  shift = cell_holding(
    Grid(tray).cells_to(carried.center) - block_center(block) + Vector { x: 0.5, y: 0.5 }
  )
  tray.within_walls(block.shifted(shift.x, shift.y))
}
