// The player's tray, with its paper and its rack.
import browser
import ../controls
import ../picture/bench { bench_height }
import ../picture/pen { fresh_pen, pixel_width, prefers_stillness }
import ../picture/scene { Scene }
import ../picture/sheet { Vector, sheet_width }
import ../play
import ../pointer
import ./canvases
import ./loose_filings { LooseFilings }

const longest_frame_ms = 50.0

fn spot_of(event: PointerEvent) -> Vector {
  Vector { x: event.x, y: event.y } * (sheet_width / event.width)
}

pub view Workbench() {
  var pixels = 1
  var scene = Scene(play.game, pointer.carried)
  var last_frame = 0.0

  task animate {
    restart on play.game.tray,
      play.game.marks,
      play.game.selected,
      play.game.settled,
      pointer.carried,
      @pixels,
      canvases.restorations

    goal = Scene(play.game, pointer.carried)
    loop {
      now = await Window.next_frame()
      @scene.follow(goal, min(now - @last_frame, longest_frame_ms) / 1000.0)
      if prefers_stillness() { @scene = copy goal }
      @last_frame = now
      @scene.draw_under(
        fresh_pen("tray", @pixels, height: bench_height),
        play.game,
        pointer.carried,
      )
      @scene.draw_over(fresh_pen("hand", @pixels, height: bench_height), play.game, pointer.carried)
      if @scene == goal { return }
    }
  }

  <div
    class="layers bench"
    id="bench"
    tabindex="-1"
    role="img"
    aria-label="Your paper, with the tray beneath it"
    on.mount={ResizeObserver(_ => @pixels = pixel_width(element)).observe(element)}
    on.pointerdown={
      if event.button == 0 { controls.handle(:pointer_down(event.id, spot_of(event))) }
    }
    on.pointermove={pointer.move_to(event.id, spot_of(event))}
    on.pointerup={controls.handle(:pointer_up(event.id))}
    on.pointercancel={pointer.cancel(event.id)}
  >
    <canvas id="tray"></canvas>
    <LooseFilings key={play.loads} pixels={@pixels}/>
    <canvas id="hand"></canvas>
  </div>
}
