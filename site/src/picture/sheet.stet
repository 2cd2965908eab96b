// Where a tray's cells fall on a sheet of paper. The card and the player's paper are laid out
// alike, so that the eye can go from one to the other.
import ../rules/block { Block, Cell }
import ../rules/field { Point, units_per_cell }
import ../rules/tray { Tray }

// Drawings are measured in these units, whatever size their canvas is shown at.
pub const sheet_width = 600.0
pub const sheet_height = 480.0

const least_border = 48.0
const largest_cell = 120.0

pub data Vector { x: F64 = 0.0, y: F64 = 0.0 }
pub Vector is vector

pub fn Vector.length(self) -> F64 { (@x * @x + @y * @y).sqrt() }

// Clockwise, as a canvas rotates.
pub fn Vector.rotated(self, angle: F64) -> Vector {
  Vector { x: @x * angle.cos() - @y * angle.sin(), y: @x * angle.sin() + @y * angle.cos() }
}

pub data Grid { columns: Int, rows: Int, cell_size: F64 }

pub fn Grid.new(tray: Tray) -> Grid {
  widest = (sheet_width - 2.0 * least_border) / F64(tray.columns)
  tallest = (sheet_height - 2.0 * least_border) / F64(tray.rows)
  Grid {
    columns: tray.columns,
    rows: tray.rows,
    cell_size: min(largest_cell, min(widest, tallest)),
  }
}

pub fn Grid.extent(self) -> Vector { Vector { x: F64(@columns), y: F64(@rows) } * @cell_size }

pub fn Grid.origin(self) -> Vector {
  (Vector { x: sheet_width, y: sheet_height } - @extent()) * 0.5
}

// The spot that's this many cells across and down from the tray's corner.
pub fn Grid.spot(self, cells: Vector) -> Vector { @origin() + cells * @cell_size }

pub fn Grid.cells_to(self, spot: Vector) -> Vector { (spot - @origin()) * (1.0 / @cell_size) }

pub fn Grid.spot_of(self, point: Point) -> Vector {
  @spot(Vector { x: F64(point.x), y: F64(point.y) } * (1.0 / F64(units_per_cell)))
}

pub fn Grid.point_at(self, spot: Vector) -> Point {
  units = @cells_to(spot) * F64(units_per_cell)
  Point { x: units.x.round().to_int_clamped(), y: units.y.round().to_int_clamped() }
}

// These two are measured in cells.
pub fn cell_center(cell: Cell) -> Vector { Vector { x: F64(cell.x) + 0.5, y: F64(cell.y) + 0.5 } }

pub fn block_center(block: Block) -> Vector {
  cell_center(block.corner())
    + Vector { x: F64(block.width() - 1), y: F64(block.height() - 1) } * 0.5
}
