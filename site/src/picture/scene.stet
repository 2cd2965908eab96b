// Draws the workbench in two layers, one under the filings and one over them.
import browser
import ../rules/game { Game }
import ./bench { Carried, landing, tray_station }
import ./magnets { at_station, draw_block, draw_rack, draw_tray, fill_block }
import ./overlay { draw_pencil_marks, draw_ring }
import ./paper { draw_grid, draw_paper }
import ./pen { Pen }
import ./sheet { Grid }
import ./sprite { Sprite, approach }

const paper_color = "250 246 236"

// `veil` is how much the paper hides the tray, from 0 to 1.
pub data Scene { sprites: List<Sprite>, veil: F64 }

// The scene once everything has stopped moving.
pub fn Scene.new(game: Game, carried: Carried?) -> Scene {
  sprites = List.filled_by(game.tray.pieces.size, index => Sprite(game.tray, index, carried))
  Scene { sprites, veil: veil_for(game) }
}

// The paper is like tracing paper while blocks are moved, and a match lets them glow through it.
fn veil_for(game: Game) -> F64 {
  if not game.is_showing_pattern() or game.tray.laid().is_empty() { return 0.1 }
  if game.verdict() is some(:matched(_)) { 0.58 } else { 0.88 }
}

pub fn Scene.follow(edit self, goal: Scene, seconds: F64) {
  for index, edit sprite in @sprites { sprite.follow(goal.sprites[index], seconds) }
  @veil = approach(@veil, goal.veil, seconds)
}

pub fn Scene.draw_under(self, pen: Pen, game: Game, carried: Carried?) {
  grid = Grid(game.tray)
  draw_paper(pen, "rgb({paper_color})")
  draw_tray(pen, grid)
  draw_rack(pen, game.tray)
  for index, sprite in @sprites {
    if raised(game, carried) != index { draw_sprite(pen, sprite, game.selected == index) }
  }

  draw_paper(pen, "rgb({paper_color} / {@veil})")
  draw_grid(pen, grid)
}

pub fn Scene.draw_over(self, pen: Pen, game: Game, carried: Carried?) {
  draw_ring(pen, game)
  if carried is some(dragged) { draw_landing(pen, game, dragged) }
  draw_pencil_marks(pen, game)

  // A raised block's poles can be anywhere in a cell, so it goes over the pencil marks.
  if raised(game, carried) is some(index) {
    draw_sprite(pen, @sprites[index], true, is_raised: true)
  }
}

fn raised(game: Game, carried: Carried?) -> Int? {
  if carried is some(dragged) { dragged.index } else { game.held() }
}

fn draw_sprite(pen: Pen, sprite: Sprite, is_selected: Bool, is_raised: Bool = false) {
  at_station(pen, sprite.station, () => {
    pen.rotate(sprite.spin)
    pen.scale(sprite.facing, 1)
    if is_raised {
      pen.translate(10, 16)
      fill_block(pen, sprite.block, 2.0, "rgb(20 14 8 / 0.35)")
      pen.translate(-10, -16)
    }

    // The halo is as thick round a small block on the rack as round a large one in the tray.
    if is_selected {
      fill_block(pen, sprite.block, 4.0 - 400.0 / sprite.station.cell_size, "#ffc23d")
    }

    draw_block(pen, sprite.block)
  })
}

fn draw_landing(pen: Pen, game: Game, carried: Carried) {
  block = landing(game.tray, carried) else return
  fits = game.tray.has_room(carried.index, block)
  color = if fits { "rgb(40 150 100 / 0.5)" } else { "rgb(60 0 0 / 0.5)" }
  at_station(pen, tray_station(Grid(game.tray), block), () => fill_block(pen, block, 1.0, color))
}
