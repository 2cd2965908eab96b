// Draws the blocks, and the tray and rack that hold them.
import browser
import math { tau }
import ../rules/block { Block, Cell }
import ../rules/tray { Tray }
import ./bench { Station, bench_height, rack_top, slot_edges }
import ./pen { Pen, write }
import ./sheet { Grid, Vector, block_center, cell_center, sheet_width }

// A block is drawn with cells of this size, and then scaled.
const side = 100.0
const tray_wall = 12.0

fn fill_box(pen: Pen, corner: Vector, extent: Vector, radius: F64, color: Str) {
  pen.fill_style = color
  pen.begin_path()
  pen.round_rect(corner.x, corner.y, extent.x, extent.y, radius)
  pen.fill()
}

pub fn draw_tray(pen: Pen, grid: Grid) {
  wall = Vector { x: tray_wall, y: tray_wall }
  fill_box(pen, grid.origin() - wall, grid.extent() + wall * 2.0, 14.0, "#c9a878")
  fill_box(pen, grid.origin(), grid.extent(), 6.0, "#b8976a")
  seam = Vector { x: 1.5, y: 1.5 }
  well = Vector { x: grid.cell_size, y: grid.cell_size } - seam * 2.0
  for y in 0..grid.rows {
    for x in 0..grid.columns {
      fill_box(pen, grid.spot(Vector { x: F64(x), y: F64(y) }) + seam, well, 6.0, "#e6d5b4")
    }
  }
}

pub fn draw_rack(pen: Pen, tray: Tray) {
  extent = Vector { x: sheet_width, y: bench_height - rack_top }
  fill_box(pen, Vector { y: rack_top }, extent, 10.0, "#12201f")
  for index in 0..tray.pieces.size {
    spot = Vector { x: slot_edges(tray, index).0 + 6.0, y: rack_top + 14.0 }
    write(pen, "{index + 1}", spot, "13px", "#8fa6a0")
  }
}

// Draws with the pen moved to a block's middle, and scaled to its cells.
pub fn at_station(pen: Pen, station: Station, draw: fn()) {
  pen.save()
  pen.translate(station.center.x, station.center.y)
  pen.scale(station.cell_size / side, station.cell_size / side)
  draw()
  pen.restore()
}

fn offset_of(block: Block, cell: Cell) -> Vector {
  (cell_center(cell) - block_center(block)) * side
}

// A block's outline is the union of the pairs and squares of cells that it has, each with round
// corners.
pub fn trace_block(pen: Pen, block: Block, inset: F64) {
  pen.begin_path()
  for cell in block.cells {
    corner = offset_of(block, cell) - Vector { x: side / 2.0 - inset, y: side / 2.0 - inset }
    for (right, down) in [(1, 0), (0, 1), (1, 1)] {
      others = [(right, 0), (0, down), (right, down)]
      if not others.all(((x, y)) => block.cells.has(Cell { x: cell.x + x, y: cell.y + y })) {
        continue
      }

      (width, height) = (F64(right + 1) * side, F64(down + 1) * side)
      pen.round_rect(corner.x, corner.y, width - 2.0 * inset, height - 2.0 * inset, 20.0 - inset)
    }
  }
}

pub fn fill_block(pen: Pen, block: Block, inset: F64, color: Str) {
  trace_block(pen, block, inset)
  pen.fill_style = color
  pen.fill()
}

pub fn draw_block(pen: Pen, block: Block) {
  (north, south) = (offset_of(block, block.north), offset_of(block, block.south))
  pen.translate(0, 3)
  fill_block(pen, block, 5.0, "rgb(20 16 12 / 0.55)")
  pen.translate(0, -3)
  fill_block(pen, block, 5.0, "#2b2a30")

  enamel = pen.create_linear_gradient(north.x, north.y, south.x, south.y)
  enamel.add_color_stop(0.12, "#cf3a2c")
  enamel.add_color_stop(0.44, "#9a9599")
  enamel.add_color_stop(0.56, "#8f97a3")
  enamel.add_color_stop(0.88, "#2460b0")
  trace_block(pen, block, 6.5)
  pen.fill_style = enamel
  pen.fill()
  fill_block(pen, block, 12.0, "rgb(255 255 255 / 0.13)")

  draw_pole(pen, north, "N", "#a82618")
  draw_pole(pen, south, "S", "#184a90")
}

fn draw_pole(pen: Pen, spot: Vector, letter: Str, color: Str) {
  pen.begin_path()
  pen.arc(spot.x, spot.y, 27, 0, tau)
  pen.fill_style = color
  pen.fill()
  write(pen, letter, spot + Vector { y: 2.0 }, "bold 36px", "#fff7ea")
}
