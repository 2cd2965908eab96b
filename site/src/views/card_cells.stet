// An unseen button over each of the card's cells, for making pencil marks.
import ../commands { Direction }
import ../controls
import ../picture/sheet { Grid, sheet_height, sheet_width }
import ../play
import ../rules/block { Cell }
import ../words { describe_mark }

table arrow(key: Str) -> Direction? {
  "ArrowLeft"  => :left
  "ArrowRight" => :right
  "ArrowUp"    => :up
  "ArrowDown"  => :down
  else         => none
}

pub view CardCells() {
  // The one cell that Tab stops at.
  var current = Cell { x: 0, y: 0 }
  live grid = Grid(play.game.tray)

  // The arrows go from cell to cell, until a block's number gives them back to that block.
  fn press_key(event: KeyEvent) {
    if event.ctrl or event.alt or event.meta { return }
    if event.key.to_int() is some(number) and 1 <= number <= play.game.tray.pieces.size {
      return Window.focus("bench")
    }

    way = arrow(event.key) else return
    event.prevent_default()
    event.stop_propagation()
    next = Cell { x: @current.x + way.x, y: @current.y + way.y }
    if play.game.tray.has_cell(next) { Window.focus("cell-{next.x}-{next.y}") }
  }

  // A press takes no focus, so that the arrows go on moving the chosen block.
  <div
    class="cells"
    role="grid"
    aria-label="Pencil marks"
    aria-live="polite"
    style.width="{100.0 * @grid.extent().x / sheet_width}%"
    style.height="{100.0 * @grid.extent().y / sheet_height}%"
    on.keydown={press_key(event)}
    on.mousedown={event.prevent_default()}
  >
    for y in 0..@grid.rows {
      <div role="row">
        for x in 0..@grid.columns {
          cell = Cell { x, y }
          <div role="gridcell">
            <button
              class="plain"
              id="cell-{x}-{y}"
              tabindex={if cell == @current { 0 } else { -1 }}
              on.focus={@current = cell}
              on.click={controls.handle(:button(:mark(cell)))}
            >
              <span class="sr-only">{describe_mark(cell, play.game.marks.get(cell))}</span>
            </button>
          </div>
        }
      </div>
    }
  </div>
}
