// Draws the blocks, and the tray and rack that hold them.
import browser
import math { tau }
import ../rules/block { Block, Cell }
import ../rules/tray { Tray }
import ./bench { Station, bench_height, disc_radius, rack_station, rack_top, slot_edges }
import ./pen { Pen, write }
import ./sheet { Grid, Vector, block_center, cell_center, sheet_width }

// A block is drawn with cells of this size, and then scaled.
const side = 100.0
const tray_wall = 12.0

fn fill_box(pen: Pen, corner: Vector, extent: Vector, radius: F64, color: Str) {
  pen.fill_style = color
  pen.begin_path()
  pen.round_rect(corner.x, corner.y, extent.x, extent.y, radius)
  pen.fill()
}

pub fn draw_tray(pen: Pen, grid: Grid) {
  wall = Vector { x: tray_wall, y: tray_wall }
  fill_box(pen, grid.origin() - wall, grid.extent() + wall * 2.0, 14.0, "#c9a878")
  fill_box(pen, grid.origin(), grid.extent(), 6.0, "#b8976a")
  seam = Vector { x: 1.5, y: 1.5 }
  well = Vector { x: grid.cell_size, y: grid.cell_size } - seam * 2.0
  for y in 0..grid.rows {
    for x in 0..grid.columns {
      fill_box(pen, grid.spot(Vector { x: F64(x), y: F64(y) }) + seam, well, 6.0, "#e6d5b4")
    }
  }
}

pub fn draw_rack(pen: Pen, tray: Tray) {
  extent = Vector { x: sheet_width, y: bench_height - rack_top }
  fill_box(pen, Vector { y: rack_top }, extent, 10.0, "#12201f")
  for index, piece in tray.pieces {
    (left, right) = slot_edges(tray, index)
    corner = Vector { x: left + 2.0, y: rack_top + 4.0 }
    fill_box(pen, corner, Vector { x: right - left - 4.0, y: extent.y - 8.0 }, 7.0, "#1a2c2a")
    at_station(pen, rack_station(tray, index), () => fill_block(pen, piece.block, 5.0, "#12201f"))
    write(pen, "{index + 1}", corner + Vector { x: 8.0, y: 10.0 }, "13px", "#a9bdb7")
  }
}

// Draws with the pen moved to a block's middle, and scaled to its cells.
pub fn at_station(pen: Pen, station: Station, draw: fn()) {
  pen.save()
  pen.translate(station.center.x, station.center.y)
  pen.scale(station.cell_size / side, station.cell_size / side)
  draw()
  pen.restore()
}

fn offset_of(block: Block, cell: Cell) -> Vector {
  (cell_center(cell) - block_center(block)) * side
}

// A block's outline is the union of the pairs and squares of cells that it has, each with round
// corners.
pub fn trace_block(pen: Pen, block: Block, inset: F64) {
  pen.begin_path()
  for cell in block.cells {
    corner = offset_of(block, cell) - Vector { x: side / 2.0 - inset, y: side / 2.0 - inset }
    for (right, down) in [(1, 0), (0, 1), (1, 1)] {
      others = [(right, 0), (0, down), (right, down)]
      if not others.all(((x, y)) => block.cells.has(Cell { x: cell.x + x, y: cell.y + y })) {
        continue
      }

      (width, height) = (F64(right + 1) * side, F64(down + 1) * side)
      pen.round_rect(corner.x, corner.y, width - 2.0 * inset, height - 2.0 * inset, 20.0 - inset)
    }
  }
}

pub fn fill_block(pen: Pen, block: Block, inset: F64, color: Str) {
  trace_block(pen, block, inset)
  pen.fill_style = color
  pen.fill()
}

pub fn draw_block(pen: Pen, block: Block) {
  (north, south) = (offset_of(block, block.north), offset_of(block, block.south))
  pen.translate(0, 3)
  fill_block(pen, block, 5.0, "rgb(20 16 12 / 0.55)")
  pen.translate(0, -3)
  fill_block(pen, block, 5.0, "#2b2a30")
  fill_block(pen, block, 6.5, "#868b94")
  tint_round_pole(pen, north, "207 58 44")
  tint_round_pole(pen, south, "36 96 176")
  fill_block(pen, block, 12.0, "rgb(255 255 255 / 0.13)")

  draw_disc(pen, north, "N", "#a82618")
  draw_disc(pen, south, "S", "#184a90")
}

// Colors the outline that was last traced, fading to bare metal away from the pole.
fn tint_round_pole(pen: Pen, pole: Vector, rgb: Str) {
  enamel = pen.create_radial_gradient(pole.x, pole.y, 0.38 * side, pole.x, pole.y, 0.95 * side)
  enamel.add_color_stop(0, "rgb({rgb})")
  enamel.add_color_stop(1, "rgb({rgb} / 0)")
  pen.fill_style = enamel
  pen.fill()
}

fn draw_disc(pen: Pen, spot: Vector, letter: Str, color: Str) {
  pen.begin_path()
  pen.arc(spot.x, spot.y, disc_radius * side, 0, tau)
  pen.fill_style = color
  pen.fill()
  write(pen, letter, spot + Vector { y: 2.0 }, "bold 36px", "#fff7ea")
}
