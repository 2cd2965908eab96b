// The player's tray, with its paper and its rack.
import browser
import ../controls
import ../picture/bench { bench_height }
import ../picture/pen { prefers_stillness }
import ../picture/scene { Scene }
import ../picture/sheet { Vector, sheet_width }
import ../play
import ../pointer
import ./canvases { Canvas, Layers }
import ./loose_filings { LooseFilings }

const longest_frame_ms = 50.0

fn spot_of(event: PointerEvent) -> Vector {
  Vector { x: event.x, y: event.y } * (sheet_width / event.width)
}

pub view Workbench() {
  var scene = Scene(play.game, pointer.carried)
  var last_frame = 0.0

  // A change that moves no block still gets a frame, and so is painted.
  var frames = 0

  task animate {
    restart on play.appearance

    goal = Scene(play.game, pointer.carried)
    loop {
      now = await Window.next_frame()
      @scene.follow(goal, min(now - @last_frame, longest_frame_ms) / 1000.0)
      if prefers_stillness() { @scene = copy goal }
      @last_frame = now
      @frames += 1
      if @scene == goal { return }
    }
  }

  <Layers
    class="bench"
    id="bench"
    tabindex="-1"
    role="img"
    aria-label="Your paper, with the tray beneath it"
    on.pointerdown={
      if event.button == 0 { controls.handle(:pointer_down(event.id, spot_of(event))) }
    }
    on.pointermove={pointer.move_to(event.id, spot_of(event))}
    on.pointerup={controls.handle(:pointer_up(event.id))}
    on.pointercancel={pointer.cancel(event.id)}
  >
    view layers(pixels) {
      <Canvas
        id="tray"
        pixels={pixels}
        height={bench_height}
        shows={@frames}
        frames_to_wait={0}
        on.paint={@scene.draw_under(value, play.game, pointer.carried)}
      />
      <LooseFilings key={play.loads} pixels={pixels}/>
      <Canvas
        id="hand"
        pixels={pixels}
        height={bench_height}
        shows={@frames}
        frames_to_wait={0}
        on.paint={@scene.draw_over(value, play.game, pointer.carried)}
      />
    }
  </Layers>
}
