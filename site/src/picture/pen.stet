// Small helpers for drawing on a canvas.
import browser
import ./sheet { Vector, sheet_width }

pub type Pen = CanvasRenderingContext2D

pub const serif = "Iowan Old Style, Palatino Linotype, Palatino, Georgia, serif"

// How many of the sheet's units there are to a pixel of the page.
pub fn units_per_pixel(pen: Pen) -> F64 {
  sheet_width * window.device_pixel_ratio / F64(pen.canvas.width)
}

pub fn write(pen: Pen, text: Str, center: Vector, font: Str, color: Str) {
  pen.font = "{font} {serif}"
  pen.fill_style = color
  pen.text_align = :center
  pen.text_baseline = :middle
  pen.fill_text(text, center.x, center.y)
}

pub fn trace_line(pen: Pen, from: Vector, to: Vector) {
  pen.move_to(from.x, from.y)
  pen.line_to(to.x, to.y)
}

pub fn prefers_stillness() -> Bool { Window.matches_media("(prefers-reduced-motion: reduce)") }
