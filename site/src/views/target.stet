// The card that the player is trying to match.
import browser
import ../picture/filings { settle, sprinkle }
import ../picture/overlay { draw_footprint, draw_pencil_marks, draw_ring }
import ../picture/paper { card_color, draw_filings, draw_grid, draw_paper }
import ../picture/pen { Pen }
import ../picture/sheet { Grid }
import ../play
import ../pointer
import ./canvases { Canvas, Layers }
import ./card_cells { CardCells }

pub view Target() {
  var filings = settle(sprinkle(0), play.game.card.answer)

  fn paint_card(pen: Pen) {
    draw_paper(pen, card_color)
    draw_grid(pen, Grid(play.game.tray))
    draw_filings(pen, @filings)
  }

  fn paint_overlay(pen: Pen) {
    draw_footprint(pen, play.game, pointer.carried)
    draw_ring(pen, play.game)
    draw_pencil_marks(pen, play.game)
  }

  <Layers class="target" role="group" aria-label="The card">
    view layers(pixels) {
      <Canvas id="card" pixels={pixels} shows={play.game.card.id} on.paint={paint_card(value)}/>
      <Canvas
        id="card-overlay"
        pixels={pixels}
        shows={play.appearance}
        on.paint={paint_overlay(value)}
      />
      <CardCells/>
      if play.game.is_won { <div class="stamp">"Matched"</div> }
    }
  </Layers>
}
