// Draws a sheet of paper and what lies on it.
import browser
import ../rules/block { column_letter }
import ./filings { Filing }
import ./pen { Pen, trace_line, units_per_pixel, write }
import ./sheet { Grid, Vector, sheet_height, sheet_width }

pub const card_color = "#f1e5c8"

// A stroke for each filing takes twice as long to paint.
const filings_per_stroke = 128

// Labels shrink with their sheet, but never below this many of the page's pixels.
const least_label_pixels = 13.0
const label_size = 15.0
const label_inset = 13.0

// Filings heap up where the field is strong, and so look darker there.
table Heap  | color: Str             | thickness: F64 {
  dust      | "rgb(58 54 52 / 0.55)" | 0.75
  thin      | "rgb(44 42 44 / 0.66)" | 0.85
  thick     | "rgb(30 30 35 / 0.78)" | 0.95
  bristling | "rgb(16 17 22 / 0.9)"  | 1.15
}

fn heap_of(filing: Filing) -> Heap {
  Heap.all[(filing.strength.sqrt() * 1.6).to_int_clamped(0, 3)]
}

pub fn draw_paper(pen: Pen, color: Str) {
  pen.fill_style = color
  pen.begin_path()
  pen.round_rect(0, 0, sheet_width, sheet_height, 6)
  pen.fill()
}

pub fn draw_grid(pen: Pen, grid: Grid) {
  (columns, rows) = (F64(grid.columns), F64(grid.rows))
  pen.begin_path()
  for x in 0..=grid.columns {
    trace_line(pen, grid.spot(Vector { x: F64(x) }), grid.spot(Vector { x: F64(x), y: rows }))
  }

  for y in 0..=grid.rows {
    trace_line(pen, grid.spot(Vector { y: F64(y) }), grid.spot(Vector { x: columns, y: F64(y) }))
  }

  pen.stroke_style = "rgb(60 130 160 / 0.38)"
  pen.line_width = 1
  pen.stroke()
  draw_labels(pen, grid)
}

fn draw_labels(pen: Pen, grid: Grid) {
  size = max(label_size, least_label_pixels * units_per_pixel(pen))
  (font, inset) = ("bold {size}px", max(label_inset, size / 2.0))
  for column in 0..grid.columns {
    x = grid.spot(Vector { x: F64(column) + 0.5 }).x
    write(pen, column_letter(column), Vector { x, y: inset }, font, "#3c6f85")
  }

  for row in 0..grid.rows {
    y = grid.spot(Vector { y: F64(row) + 0.5 }).y
    write(pen, "{row + 1}", Vector { x: inset, y }, font, "#3c6f85")
  }
}

pub fn draw_filings(pen: Pen, filings: [Filing], coarseness: F64 = 1.0) {
  var heaps = Heap.all.map(_ => List<Int>())
  for index, filing in filings { heaps[Int(heap_of(filing))].push(index) }
  for heap in Heap.all {
    pen.stroke_style = heap.color
    pen.line_width = heap.thickness * coarseness
    for batch in heaps[Int(heap)].chunks(filings_per_stroke) {
      pen.begin_path()
      for index in batch { trace_filing(pen, filings[index], coarseness) }
      pen.stroke()
    }
  }
}

fn trace_filing(pen: Pen, filing: Filing, coarseness: F64) {
  half =
    Vector { x: filing.angle.cos(), y: filing.angle.sin() } * (filing.length * coarseness / 2.0)
  trace_line(pen, filing.spot - half, filing.spot + half)
}
