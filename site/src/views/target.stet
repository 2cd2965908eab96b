// The card that the player is trying to match.
import browser
import ../picture/filings { settle, sprinkle }
import ../picture/overlay { draw_footprint, draw_pencil_marks, draw_ring }
import ../picture/paper { card_color, draw_filings, draw_grid, draw_paper }
import ../picture/pen { fresh_pen, pixel_width }
import ../picture/sheet { Grid }
import ../play
import ../pointer
import ./canvases
import ./card_cells { CardCells }

pub view Target() {
  var pixels = 1
  var filings = settle(sprinkle(0), play.game.card.answer)

  task paint {
    restart on @pixels, canvases.restorations

    _ = await Window.next_frame()
    pen = fresh_pen("card", @pixels)
    draw_paper(pen, card_color)
    draw_grid(pen, Grid(play.game.tray))
    draw_filings(pen, @filings)
  }

  task paint_overlay {
    restart on play.game.tray,
      play.game.marks,
      play.game.selected,
      play.game.settled,
      pointer.carried,
      @pixels,
      canvases.restorations

    _ = await Window.next_frame()
    pen = fresh_pen("card-overlay", @pixels)
    draw_footprint(pen, play.game, pointer.carried)
    draw_ring(pen, play.game)
    draw_pencil_marks(pen, play.game)
  }

  <div
    class="layers target"
    role="group"
    aria-label="The card"
    on.mount={ResizeObserver(_ => @pixels = pixel_width(element)).observe(element)}
  >
    <canvas id="card"></canvas>
    <canvas id="card-overlay"></canvas>
    <CardCells/>
    if play.game.is_won { <div class="stamp">"Matched"</div> }
  </div>
}
