// Explains a difference between two patterns by the poles that cause it. No clue says which pole is
// north, since no card can.
import ./block { Cell }
import ./field { Point, middle_of, units_per_cell }
import ./pattern { judge }
import ./poles { has_pole, has_same_poles, pole_at }
import ./tray { Tray }

pub type Clue =
  | missing_pole(Cell)
  | stray_pole(Cell)
  | should_meet(Cell, Cell)
  | should_repel(Cell, Cell)

// Whether the poles on two cells are unlike, or none if either cell has no pole.
fn attract(tray: Tray, a: Cell, b: Cell) -> Bool? {
  claim (result == true) == are_unlike(tray, a, b)
  claim (result == false) == are_alike(tray, a, b)

  try pole_at(tray, a) != try pole_at(tray, b)
}

spec fn are_unlike(tray: Tray, a: Cell, b: Cell) -> Bool {
  (has_pole(tray, :north, a) and has_pole(tray, :south, b))
    or (has_pole(tray, :south, a) and has_pole(tray, :north, b))
}

spec fn are_alike(tray: Tray, a: Cell, b: Cell) -> Bool {
  (has_pole(tray, :north, a) and has_pole(tray, :north, b))
    or (has_pole(tray, :south, a) and has_pole(tray, :south, b))
}

pub spec fn is_true(clue: Clue, card: Tray, attempt: Tray) -> Bool {
  match clue {
    :missing_pole(cell) => pole_at(card, cell) is not none and pole_at(attempt, cell) is none
    :stray_pole(cell) => pole_at(card, cell) is none and pole_at(attempt, cell) is not none
    :should_meet(a, b) => attract(card, a, b) == true and attract(attempt, a, b) == false
    :should_repel(a, b) => attract(card, a, b) == false and attract(attempt, a, b) == true
  }
}

// The mistake that's nearest to the ring.
pub fn nearest_clue(card: Tray, attempt: Tray, ring: Point) -> Clue? {
  claim if result is some(clue) { is_true(clue, card, attempt) }
  claim (result is none) == has_same_poles(card, attempt)

  // If there's anything true to say, it gives a clue that's at least as near.
  claim every other: Clue {
    if is_true(other, card, attempt) {
      result is some(clue) and distance(clue, ring) <= distance(other, ring)
    }
  }

  proof if is_faultless(card, attempt) { faultless_poles_are_the_cards(card, attempt) }
  all_clues(card, attempt).min_by(clue => remoteness(clue, ring))
}

pub proof fn every_miss_has_a_clue(card: Tray, attempt: Tray) {
  claim if judge(card, attempt) returns verdict
      and verdict is :missed(_, ring)
      and nearest_clue(card, attempt, ring) returns clue {
    clue is not none
  }

  if has_same_poles(card, attempt) { pattern.the_cards_poles_win(card, attempt) }
}

spec fn is_faultless(card: Tray, attempt: Tray) -> Bool {
  every clue: Clue { not is_true(clue, card, attempt) }
}

proof fn faultless_poles_are_the_cards(card: Tray, attempt: Tray) {
  require is_faultless(card, attempt)
  claim has_same_poles(card, attempt)

  // The same cells have poles.
  prove every cell: Cell {
    (pole_at(card, cell) is none) == (pole_at(attempt, cell) is none)
  } by {
    prove not is_true(:missing_pole(cell), card, attempt)
    prove not is_true(:stray_pole(cell), card, attempt)
  }

  // If one of them is the same way round as the card's, so are all the others.
  prove every a: Cell {
    if pole_at(card, a) is not none and pole_at(card, a) == pole_at(attempt, a) {
      every b: Cell { pole_at(card, b) == pole_at(attempt, b) }
    }
  } by {
    prove every b: Cell { pole_at(card, b) == pole_at(attempt, b) } by {
      prove not is_true(:should_meet(a, b), card, attempt)
      prove not is_true(:should_repel(a, b), card, attempt)
    }
  }
}

// A clue about two cells can name them in either order.
spec fn swapped(clue: Clue) -> Clue {
  match clue {
    :should_meet(a, b) => :should_meet(b, a)
    :should_repel(a, b) => :should_repel(b, a)
    else => clue
  }
}

spec fn is_listed(found: Clue?, clues: [Clue]) -> Bool {
  if found is some(clue) { clues.has(clue) } else { true }
}

// `clues` has all that can be said of the first `count` cells, alone or in pairs.
spec fn is_searched(cells: [Cell], count: Int, clues: [Clue], card: Tray, attempt: Tray) -> Bool {
  count <= cells.size and every i in 0..count {
    is_listed(clue_on_cell(card, attempt, cells[i]), clues) and every j in 0..i {
      is_listed(clue_on_pair(card, attempt, cells[j], cells[i]), clues)
    }
  }
}

fn all_clues(card: Tray, attempt: Tray) -> List<Clue> {
  claim every clue in result { is_true(clue, card, attempt) }
  claim every clue: Clue {
    if is_true(clue, card, attempt) { result.has(clue) or result.has(swapped(clue)) }
  }

  // These are the cells of both trays, even if they differ in size.
  cells = Tray(max(card.columns, attempt.columns), max(card.rows, attempt.rows), []).cells()
  var clues = List<Clue>()
  for index, cell in cells {
    invariant is_searched(cells, index, clues, card, attempt)

    if clue_on_cell(card, attempt, cell) is some(clue) { clues.push(clue) }
    for done, earlier in cells[..index] {
      invariant is_searched(cells, index, clues, card, attempt)
      invariant is_listed(clue_on_cell(card, attempt, cell), clues)
      invariant every j in 0..done {
        is_listed(clue_on_pair(card, attempt, cells[j], cell), clues)
      }

      if clue_on_pair(card, attempt, earlier, cell) is some(clue) { clues.push(clue) }
    }
  }

  clues
}

fn clue_on_cell(card: Tray, attempt: Tray, cell: Cell) -> Clue? {
  match (pole_at(card, cell), pole_at(attempt, cell)) {
    (some(_), none) => :missing_pole(cell)
    (none, some(_)) => :stray_pole(cell)
    else => none
  }
}

fn clue_on_pair(card: Tray, attempt: Tray, a: Cell, b: Cell) -> Clue? {
  match (try attract(card, a, b), try attract(attempt, a, b)) {
    (true, false) => :should_meet(a, b)
    (false, true) => :should_repel(a, b)
    else => none
  }
}

// Twice the mean square of the distances from the ring to the cells that a clue names.
spec fn distance(clue: Clue, ring: Point) -> Int {
  match clue {
    :missing_pole(cell) | :stray_pole(cell) => 2 * reach(cell, ring)
    :should_meet(a, b) | :should_repel(a, b) => reach(a, ring) + reach(b, ring)
  }
}

spec fn reach(cell: Cell, ring: Point) -> Int {
  right = ring.x - (cell.x * units_per_cell + units_per_cell / 2)
  below = ring.y - (cell.y * units_per_cell + units_per_cell / 2)
  right * right + below * below
}

fn remoteness(clue: Clue, ring: Point) -> Int {
  claim result == distance(clue, ring)

  (first, second) = match clue {
    :missing_pole(cell) | :stray_pole(cell) => (cell, cell)
    :should_meet(a, b) | :should_repel(a, b) => (a, b)
  }

  ring.distance_squared(middle_of(first)) + ring.distance_squared(middle_of(second))
}
