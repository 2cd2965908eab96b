// The player's tray, with its paper and its rack.
import browser
import ../picture/bench { bench_height }
import ../picture/pen { fresh_pen, pixel_width }
import ../picture/scene { Scene }
import ../play

const longest_frame_ms = 50.0

pub view Workbench() {
  var pixels = 1
  var scene = Scene(play.game, none)
  var last_frame = 0.0

  task animate {
    restart on play.game.tray, play.game.selected, @pixels

    goal = Scene(play.game, none)
    loop {
      now = await Window.next_frame()
      @scene.follow(goal, min(now - @last_frame, longest_frame_ms) / 1000.0)
      @last_frame = now
      @scene.draw_under(fresh_pen("tray", @pixels, height: bench_height), play.game, none)
      @scene.draw_over(fresh_pen("hand", @pixels, height: bench_height), play.game, none)
      if @scene == goal { return }
    }
  }

  <div
    class="layers bench"
    role="img"
    aria-label="Your paper, with the tray beneath it"
    on.mount={ResizeObserver(_ => @pixels = pixel_width(element)).observe(element)}
  >
    <canvas id="tray"></canvas>
    <canvas id="hand"></canvas>
  </div>
}
