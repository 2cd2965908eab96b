// Canvases that keep themselves painted. Only this file can make a pen for one.
import browser
import ../picture/pen { Pen }
import ../picture/sheet { sheet_height, sheet_width }

// A stack of canvases, which are told how many of the screen's pixels it has across.
pub view Layers(layers: view(Int), ...div) {
  // Nothing is painted until the stack has been measured.
  var pixels = 0

  <div
    class="layers"
    on.mount={ResizeObserver(_ => @pixels = pixel_width(element)).observe(element)}
    ...
  >
    layers(@pixels)
  </div>
}

// `on.paint` is given a pen on the wiped canvas. It's called at first, whenever `shows` or the size
// changes, and when the browser has restarted its graphics, which wipes every canvas.
//
// Waiting for a frame paints several changes at once. An animation changes `shows` once in each
// frame already, so it passes `frames_to_wait={0}`.
pub view Canvas<T: Copy + Equal + Owned>(
  id: HtmlName,
  pixels: Int,
  shows: T,
  height: F64 = sheet_height,
  frames_to_wait: Int = 1,
  on.paint: Pen,
  ...canvas,
) {
  task keep_painted {
    run while pixels > 0
    restart on shows, pixels

    if frames_to_wait == 0 { await next_draw() }
    for _ in 0..frames_to_wait { _ = await Window.next_frame() }
    on.paint(fresh_pen(id, pixels, height))
  }

  <canvas id={id} on.mount={element.on_contextrestored(_ => keep_painted.restart())} ...></canvas>
}

// How many of the screen's pixels there are across an element.
fn pixel_width(element: HTMLElement) -> Int {
  (F64(element.client_width) * window.device_pixel_ratio).round().to_int_clamped(1, 2400)
}

// Wipes a canvas and gives it this many pixels across. The pen draws in the sheet's units.
fn fresh_pen(id: Str, pixels: Int, height: F64) -> Pen {
  canvas = document.get_element_by_id(id)?.as<HTMLCanvasElement>() else panic("no such canvas")
  scale = F64(pixels) / sheet_width
  rows = (height * scale).ceil().to_int_clamped()
  if canvas.width != pixels or canvas.height != rows {
    canvas.width = pixels
    canvas.height = rows
  }

  pen = canvas.get_context("2d") else panic("this browser can't draw on a canvas")
  pen.set_transform(scale, 0, 0, scale, 0, 0)
  pen.clear_rect(0, 0, sheet_width, height + 1.0)
  pen
}
