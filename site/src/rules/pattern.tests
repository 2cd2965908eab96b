import ./block { Block, Cell }
import ./card { Card, TraySize }
import ./fixtures { packed }

expect angle_between(10, 40) == 30
expect angle_between(179, 1) == 2
expect angle_between(0, 90) == 90
expect angle_between(none, 90) == 45

fn bars(are_reversed: [Bool]) -> Tray {
  blocks = List.filled_by(are_reversed.size, row => {
    bar = Block(:bar).shifted(0, row)
    if are_reversed[row] { bar.reversed() } else { bar }
  })

  packed(3, blocks.size, blocks)
}

test "reversing both bars matches, and reversing one doesn't" {
  expect judge(bars([false, true]), bars([true, false])) == :matched(0)
  expect judge(bars([false, true]), bars([false, false])) == :missed(266, Point { x: 400, y: 800 })
}

test "an empty tray is 45 degrees from the card" {
  expect judge(bars([false, true]), Tray(3, 2, [Block(:bar)])).tenths() == 450
}

test "another packing with the same pattern wins" {
  level = packed(2, 2, [Block(:domino), Block(:domino).shifted(0, 1).reversed()])
  upright = Block(:domino).turned()
  expect judge(level, packed(2, 2, [upright, upright.shifted(1, 0).reversed()])) == :matched(0)
}

test "blocks of other shapes win if their poles are on the card's cells" {
  horseshoe = each(Block(:horseshoe), Block(:horseshoe).reversed())
  expect judge(packed(3, 2, [Block(:bar)]), packed(3, 2, [horseshoe])) == :matched(0)
}

test "a pattern that's within the margin wins, though it isn't the card's" {
  rows = List.filled_by(29, row => Block(:bar).shifted(0, row))
  card = packed(3, 30, rows + [Block(:domino).shifted(0, 29)])
  attempt = packed(3, 30, rows + [Block(:domino).shifted(1, 29)])
  expect judge(card, attempt) is :matched(1..=30)
}

// These figures were worked out by a separate program, in floating point.
test "the ring goes where a misplaced block bends the lines most" {
  left = Block(:domino).turned()
  right = left.shifted(5, 1)
  card = packed(6, 3, [left, left.shifted(2, 0), right])
  verdict = judge(card, packed(6, 3, [left, left.shifted(2, 0), Block(:domino).shifted(4, 2)]))
  expect verdict == :missed(246, Point { x: 4400, y: 400 })
}

test "the samples cover the tray evenly, and every ring holds as many" {
  points = sample_points(3, 2)
  expect points.size == 14 * 10
  expect points.first() == Point { x: -100, y: -100 }
    and points.last() == Point { x: 2500, y: 1700 }
  centers = ring_centers(3, 2)
  expect centers.first() == Point { x: 400, y: 400 }
    and centers.last() == Point { x: 2000, y: 1200 }
  ones = points.map(point => Gap { point, degrees: 1 })
  expect centers.all(center => total_in_ring(ones, center) == 32)
}

// A plain model of README.md's rules, in floating point and measured in cells. It shares no code
// with the judge.
fn model_field(tray: Tray, x: F64, y: F64) -> (F64, F64) {
  var across = 0.0, down = 0.0
  for block in tray.laid() {
    for (pole, charge) in [(block.north, 1.0), (block.south, -1.0)] {
      (right, below) = (x - F64(pole.x) - 0.5, y - F64(pole.y) - 0.5)
      strength = charge / right.hypot(below)
      across += strength * below.atan2(right).cos()
      down += strength * below.atan2(right).sin()
    }
  }

  (across, down)
}

data ModelGap { x: F64, y: F64, degrees: F64 }

fn model_gaps(card: Tray, attempt: Tray) -> List<ModelGap> {
  var gaps = List<ModelGap>()
  for row in -1..=4 * card.rows {
    for column in -1..=4 * card.columns {
      (x, y) = ((F64(column) + 0.5) / 4.0, (F64(row) + 0.5) / 4.0)
      (a, b) = (model_field(card, x, y), model_field(attempt, x, y))
      angle = (a.0 * b.1 - a.1 * b.0).abs().atan2((a.0 * b.0 + a.1 * b.1).abs())
      gaps.push(ModelGap { x, y, degrees: angle.to_degrees() })
    }
  }

  gaps
}

fn average(gaps: [ModelGap]) -> F64 { gaps.map(gap => gap.degrees).sum() / F64(gaps.size) }

fn average_near(gaps: [ModelGap], x: F64, y: F64) -> F64 {
  average(gaps.filter(gap => (gap.x - x).hypot(gap.y - y) <= 0.75))
}

// The judge rounds each slant to a whole degree, and its figure up to a tenth. The model doesn't.
test "the figure and the ring agree with a plain model, on full and partly filled trays" {
  (size, seed) = (each(TraySize.all), u32(each(0..8)))
  card = Card(:dealt(size, seed)).answer
  blocks = Card(:dealt(size, seed + 100)).answer.laid()
  attempt = packed(size.columns, size.rows, blocks[..each(1, blocks.size)])
  :missed(tenths, ring) = judge(card, attempt) else panic("different deals shouldn't match")
  gaps = model_gaps(card, attempt)
  expect -0.1 < F64(tenths) / 10.0 - average(gaps) < 0.2

  in_ring = average_near(gaps, F64(ring.x) / F64(units_per_cell), F64(ring.y) / F64(units_per_cell))
  for y in 1..2 * size.rows {
    for x in 1..2 * size.columns {
      expect average_near(gaps, F64(x) / 2.0, F64(y) / 2.0) < in_ring + 0.3
    }
  }
}
