// The filings on the player's paper.
import ../feedback
import ../picture/filings { settle, sprinkle }
import ../picture/paper { draw_filings }
import ../picture/pen { prefers_stillness }
import ../picture/shiver { shiver, shiver_seconds }
import ../play
import ./canvases { Canvas }

pub view LooseFilings(pixels: Int) {
  var grains = sprinkle(1)
  var shown = settle(@grains, play.game.settled?.tray else play.game.card.starting_tray())
  var shakes_at_start = feedback.shakes

  // Watching a count is much cheaper than watching thousands of filings.
  var frames_moved = 0

  task settle_down {
    restart on feedback.shakes

    // A saved game's filings are already lying as they fell.
    if feedback.shakes == @shakes_at_start { return }

    after = settle(@grains, play.game.settled?.tray else return)
    before = copy @shown
    start = await Window.next_frame()
    var seconds = 0.0
    while seconds < shiver_seconds {
      now = await Window.next_frame()
      seconds = if prefers_stillness() { shiver_seconds } else { (now - start) / 1000.0 }
      @shown = shiver(@grains, before, after, seconds)
      @frames_moved += 1
    }
  }

  <Canvas
    id="filings"
    class.faint={not play.game.is_showing_pattern()}
    pixels={pixels}
    shows={@frames_moved}
    frames_to_wait={0}
    on.paint={draw_filings(value, @shown)}
  />
}
