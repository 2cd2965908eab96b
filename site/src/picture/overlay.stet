// What's drawn over the filings, to tie the card to the player's paper: the pencil marks, the ring
// and the chosen block's footprint.
import browser
import math { tau }
import ../rules/field { units_per_cell }
import ../rules/game { Game }
import ../rules/pattern { ring_radius }
import ../rules/block { Block }
import ./bench { Carried, disc_radius, landing, tray_station }
import ./magnets { at_station, fill_block }
import ./pen { Pen, write }
import ./sheet { Grid, Vector, cell_center }

// A pencil mark is a square tag in its cell's top right corner. These are measured in cells.
const tag_side = 0.36
const tag_offset = Vector { x: 0.31, y: -0.31 }
const graphite = "#3b3b40"

pub fn draw_pencil_marks(pen: Pen, game: Game) {
  grid = Grid(game.tray)
  side = tag_side * grid.cell_size
  for cell, pole in game.marks {
    center = grid.spot(cell_center(cell) + tag_offset)
    pen.begin_path()
    pen.rect(center.x - side / 2.0, center.y - side / 2.0, side, side)
    pen.fill_style = "#fff6b8"
    pen.fill()
    pen.line_width = 1
    pen.stroke_style = graphite
    pen.stroke()
    write(pen, if pole == :north { "N" } else { "S" }, center, "italic bold {side}px", graphite)
  }
}

// Circles the region that differed most at the last tap. It's dashed if blocks have moved since.
pub fn draw_ring(pen: Pen, game: Game) {
  some(:missed(_, center)) = game.reading() else return
  grid = Grid(game.tray)
  radius = grid.cell_size * F64(ring_radius) / F64(units_per_cell)
  pen.save()
  if game.verdict() is none { pen.set_line_dash([12, 9]) }
  stroke_circle(pen, grid.spot_of(center), radius, 9.0, "rgb(255 250 240 / 0.85)")
  stroke_circle(pen, grid.spot_of(center), radius, 4.5, "#e0361f")
  pen.restore()
}

// Shows on the card where the chosen block lies, or would land, so that its poles can be lined up.
pub fn draw_footprint(pen: Pen, game: Game, carried: Carried?) {
  block = footprint(game, carried) else return
  grid = Grid(game.tray)
  at_station(
    pen,
    tray_station(grid, block),
    () => fill_block(pen, block, 5.0, "rgb(255 176 20 / 0.27)"),
  )
  for pole in [block.north, block.south] {
    stroke_circle(pen, grid.spot(cell_center(pole)), disc_radius * grid.cell_size, 3.0, "#d98200")
  }
}

fn footprint(game: Game, carried: Carried?) -> Block? {
  if carried is some(dragged) { return landing(game.tray, dragged) }
  piece = try game.selected_piece()
  if piece.place == :in_tray { piece.block } else { none }
}

fn stroke_circle(pen: Pen, center: Vector, radius: F64, thickness: F64, color: Str) {
  pen.begin_path()
  pen.arc(center.x, center.y, radius, 0, tau)
  pen.line_width = thickness
  pen.stroke_style = color
  pen.stroke()
}
