// The card that the player is trying to match.
import browser
import ../picture/filings { settle, sprinkle }
import ../picture/paper { draw_filings, draw_grid, draw_paper }
import ../picture/pen { fresh_pen, pixel_width }
import ../picture/sheet { Grid }
import ../play

fn paint(canvas: HTMLCanvasElement) {
  pen = fresh_pen(canvas, pixel_width(canvas))
  draw_paper(pen, "#f1e5c8")
  draw_grid(pen, Grid(play.game.tray))
  draw_filings(pen, settle(sprinkle(1), play.game.card.answer))
}

pub view Target() {
  <canvas id="card" role="img" aria-label="The card" on.mount={paint(element)}></canvas>
}
