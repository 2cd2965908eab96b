// Small helpers for drawing on a canvas.
import browser
import ./sheet { Vector, sheet_height, sheet_width }

pub type Pen = CanvasRenderingContext2D

pub const serif = "Iowan Old Style, Palatino Linotype, Palatino, Georgia, serif"

// How many of the screen's pixels there are across an element.
pub fn pixel_width(element: HTMLElement) -> Int {
  (F64(element.client_width) * window.device_pixel_ratio).round().to_int_clamped(1, 2400)
}

// Wipes a canvas and gives it this many pixels across. The pen draws in the sheet's units.
pub fn fresh_pen(id: Str, pixels: Int, height: F64 = sheet_height) -> Pen {
  canvas = document.get_element_by_id(id)?.as<HTMLCanvasElement>() else panic("no such canvas")
  scale = F64(pixels) / sheet_width
  rows = (height * scale).ceil().to_int_clamped()
  if canvas.width != pixels or canvas.height != rows {
    canvas.width = pixels
    canvas.height = rows
  }

  pen = canvas.get_context("2d") else panic("this browser can't draw on a canvas")
  pen.set_transform(scale, 0, 0, scale, 0, 0)
  pen.clear_rect(0, 0, sheet_width, height + 1.0)
  pen
}

// How many of the sheet's units there are to a pixel of the page.
pub fn units_per_pixel(pen: Pen) -> F64 {
  sheet_width * window.device_pixel_ratio / F64(pen.canvas.width)
}

pub fn write(pen: Pen, text: Str, center: Vector, font: Str, color: Str) {
  pen.font = "{font} {serif}"
  pen.fill_style = color
  pen.text_align = :center
  pen.text_baseline = :middle
  pen.fill_text(text, center.x, center.y)
}

pub fn trace_line(pen: Pen, from: Vector, to: Vector) {
  pen.move_to(from.x, from.y)
  pen.line_to(to.x, to.y)
}

pub fn prefers_stillness() -> Bool { Window.matches_media("(prefers-reduced-motion: reduce)") }
