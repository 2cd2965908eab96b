// Compares the filings over two trays, to say whether they match and where they differ most.
import ./field { Point, Slant, slant_at, units_per_cell }
import ./poles { has_same_poles }
import ./tray { Side, Tray }

// A packing wins if its filings lie within this many degrees of the card's, on average.
pub const margin_degrees = 3

pub const ring_radius = units_per_cell * 3 / 4

const samples_per_side = 4
const sample_spacing = units_per_cell / samples_per_side

// How many degrees apart the two patterns are at one point.
pub data Gap { point: Point, degrees: Int }

pub type Verdict = matched(tenths: Int) | missed(tenths: Int, ring: Point)

// The average gap, in tenths of a degree.
pub fn Verdict.tenths(self) -> Int {
  match self {
    :matched(tenths) | :missed(tenths, _) => tenths
  }
}

// The angle between two lines. Filings that lie any way are 45 degrees from a line, on average.
pub fn angle_between(first: Slant?, second: Slant?) -> Int {
  claim 0 <= result <= 90
  claim (result == 0) == (first == second)

  // Turning one line by that much, one way or the other, lays it along the other.
  claim if first is some(a) and second is some(b) {
    (a + result) % 180 == b or (b + result) % 180 == a
  }

  claim if (first is none) != (second is none) { result == 45 }

  if first == second { return 0 }
  (some(a), some(b)) = (first, second) else return 45
  min((a - b).abs(), 180 - (a - b).abs())
}

// The points at which patterns are compared. They go one step past the tray's edge, so that every
// ring holds as many of them as any other. Each is in the middle of a sixteenth of a cell.
spec fn is_sample(point: Point, columns: Int, rows: Int) -> Bool {
  eighth = units_per_cell / 8
  is_within_reach = -eighth <= point.x <= columns * units_per_cell + eighth
    and -eighth <= point.y <= rows * units_per_cell + eighth
  is_within_reach
    and (point.x + eighth) % (2 * eighth) == 0
    and (point.y + eighth) % (2 * eighth) == 0
}

fn sample_points(columns: Side, rows: Side) -> List<Point> {
  claim every point: Point { result.has(point) == is_sample(point, columns, rows) }
  claim result.size == (4 * columns + 2) * (4 * rows + 2)

  lattice(
    columns * samples_per_side + 2,
    rows * samples_per_side + 2,
    -sample_spacing / 2,
    sample_spacing,
  )
}

// A ring can be centered on a cell, between two cells or where four meet.
spec fn is_ring_place(point: Point, columns: Int, rows: Int) -> Bool {
  half_cell = units_per_cell / 2
  is_inside = 0 < point.x < columns * units_per_cell and 0 < point.y < rows * units_per_cell
  is_inside and point.x % half_cell == 0 and point.y % half_cell == 0
}

fn ring_centers(columns: Side, rows: Side) -> List<Point> {
  claim every point: Point { result.has(point) == is_ring_place(point, columns, rows) }

  lattice(2 * columns - 1, 2 * rows - 1, units_per_cell / 2, units_per_cell / 2)
}

spec fn is_step(value: Int, count: Int, start: Int, spacing: Int) -> Bool {
  spacing > 0 and start <= value < start + count * spacing and (value - start) % spacing == 0
}

fn lattice(across: Int, down: Int, start: Int, spacing: Int) -> List<Point> {
  proved require across > 0 and down > 0 and spacing > 0
  claim result.size == across * down
  claim every point in result {
    is_step(point.x, across, start, spacing) and is_step(point.y, down, start, spacing)
  }

  claim every point: Point {
    if is_step(point.x, across, start, spacing) and is_step(point.y, down, start, spacing) {
      result.has(point)
    }
  }

  points = List.filled_by(across * down, i => Point {
    x: start + i % across * spacing,
    y: start + i / across * spacing,
  })

  prove every point: Point {
    if is_step(point.x, across, start, spacing) and is_step(point.y, down, start, spacing) {
      points.has(point)
    }
  } by {
    x = (point.x - start) / spacing
    y = (point.y - start) / spacing
    prove points[y * across + x] == point
  }

  points
}

pub fn gaps_between(card: Tray, attempt: Tray) -> List<Gap> {
  claim result.map(gap => gap.point) == sample_points(card.columns, card.rows)
  claim every gap in result {
    gap.degrees == angle_between(slant_at(card, gap.point), slant_at(attempt, gap.point))
  }

  sample_points(card.columns, card.rows).map(point => gap_at(card, attempt, point))
}

fn gap_at(card: Tray, attempt: Tray, point: Point) -> Gap {
  Gap { point, degrees: angle_between(slant_at(card, point), slant_at(attempt, point)) }
}

fn total_in_ring(gaps: [Gap], center: Point) -> Int {
  gaps.sum(gap => if gap.point.distance_squared(center) <= ring_radius * ring_radius {
    gap.degrees
  } else {
    0
  })
}

// Only the filings are compared, so it doesn't matter which blocks made them.
pub fn judge(card: Tray, attempt: Tray) -> Verdict {
  spec all_gaps = gaps_between(card, attempt)
  claim (result is :matched(_))
    == (all_gaps.sum(gap => gap.degrees) <= margin_degrees * all_gaps.size)

  // The figure that the player is shown never disagrees with the verdict.
  claim (result is :matched(_)) == (result.tenths() <= margin_degrees * 10)

  // It's the average gap, rounded up to a tenth of a degree.
  claim (result.tenths() - 1) * all_gaps.size
    < 10 * all_gaps.sum(gap => gap.degrees)
    <= result.tenths() * all_gaps.size

  // The ring is at one of the places where a ring may go.
  claim if result is :missed(_, ring) { is_ring_place(ring, card.columns, card.rows) }

  // No other ring would hold more of the difference.
  claim if result is :missed(_, ring) {
    every other in ring_centers(card.columns, card.rows) {
      total_in_ring(all_gaps, other) <= total_in_ring(all_gaps, ring)
    }
  }

  verdict_on(gaps_between(card, attempt), ring_centers(card.columns, card.rows))
}

fn verdict_on(gaps: [Gap], centers: [Point]) -> Verdict {
  // Rounding up keeps a near miss from being shown as exactly the margin.
  tenths = (gaps.sum(gap => gap.degrees) * 10).ceil_div(gaps.size)
  if tenths <= margin_degrees * 10 { return :matched(tenths) }
  worst = centers.max_by(center => total_in_ring(gaps, center)) else panic("a tray has cells")
  :missed(tenths, worst)
}

pub proof fn reversing_every_pole_is_the_same_answer(card: Tray, attempt: Tray) {
  claim if judge(card, attempt) returns verdict and judge(card, attempt.reversed()) returns other {
    other == verdict
  }

  if attempt.reversed() returns reversed {
    poles.reversing_gives_the_same_poles(attempt)
    only_the_poles_are_judged(card, attempt, reversed)
  }
}

// The card's poles always win, whichever blocks carry them, and so do their opposites. So nobody
// is given a card that its own packing fails to match.
pub proof fn the_cards_poles_win(card: Tray, attempt: Tray) {
  require has_same_poles(card, attempt)
  claim if judge(card, attempt) returns verdict { verdict == :matched(0) }

  if gaps_between(card, attempt) returns gaps {
    prove every gap in gaps { gap.degrees == 0 } by {
      field.the_same_poles_give_the_same_slant(card, attempt, gap.point)
    }
  }
}

pub proof fn only_the_poles_are_judged(card: Tray, first: Tray, second: Tray) {
  require has_same_poles(first, second)
  claim if judge(card, first) returns verdict and judge(card, second) returns other {
    other == verdict
  }

  if gaps_between(card, first) returns gaps and gaps_between(card, second) returns others {
    prove every i, gap in gaps { others[i] == gap } by {
      field.the_same_poles_give_the_same_slant(first, second, gap.point)
    }
  }
}
