// Explains a difference between two patterns by the poles that cause it. No clue says which pole is
// north, since no card can.
import ./block { Cell }
import ./field { Point, middle_of }
import ./poles { pole_at }
import ./tray { Tray }

pub type Clue =
  | missing_pole(Cell)
  | stray_pole(Cell)
  | should_meet(Cell, Cell)
  | should_repel(Cell, Cell)

// Whether the poles on two cells are unlike, or none if either cell has no pole.
fn attract(tray: Tray, a: Cell, b: Cell) -> Bool? { try pole_at(tray, a) != try pole_at(tray, b) }

spec fn is_true(clue: Clue, card: Tray, attempt: Tray) -> Bool {
  match clue {
    :missing_pole(cell) => pole_at(card, cell) is not none and pole_at(attempt, cell) is none
    :stray_pole(cell) => pole_at(card, cell) is none and pole_at(attempt, cell) is not none
    :should_meet(a, b) => attract(card, a, b) == true and attract(attempt, a, b) == false
    :should_repel(a, b) => attract(card, a, b) == false and attract(attempt, a, b) == true
  }
}

// The mistake that's nearest to the ring.
pub fn nearest_clue(card: Tray, attempt: Tray, ring: Point) -> Clue? {
  claim if result is some(clue) { is_true(clue, card, attempt) }

  all_clues(card, attempt).min_by(clue => remoteness(clue, ring))
}

fn all_clues(card: Tray, attempt: Tray) -> List<Clue> {
  claim every clue in result { is_true(clue, card, attempt) }

  cells = card.cells()
  var clues = List<Clue>()
  for index, cell in cells {
    if clue_on_cell(card, attempt, cell) is some(clue) { clues.push(clue) }
    for earlier in cells[..index] {
      if clue_on_pair(card, attempt, earlier, cell) is some(clue) { clues.push(clue) }
    }
  }

  clues
}

fn clue_on_cell(card: Tray, attempt: Tray, cell: Cell) -> Clue? {
  match (pole_at(card, cell), pole_at(attempt, cell)) {
    (some(_), none) => :missing_pole(cell)
    (none, some(_)) => :stray_pole(cell)
    else => none
  }
}

fn clue_on_pair(card: Tray, attempt: Tray, a: Cell, b: Cell) -> Clue? {
  match (try attract(card, a, b), try attract(attempt, a, b)) {
    (true, false) => :should_meet(a, b)
    (false, true) => :should_repel(a, b)
    else => none
  }
}

fn remoteness(clue: Clue, ring: Point) -> Int {
  (first, second) = match clue {
    :missing_pole(cell) | :stray_pole(cell) => (cell, cell)
    :should_meet(a, b) | :should_repel(a, b) => (a, b)
  }

  ring.distance_squared(middle_of(first)) + ring.distance_squared(middle_of(second))
}
