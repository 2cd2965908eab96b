import ./block { Block }
import ./deal { random_packing }
import ./fixtures { packed }

const a1 = Cell { x: 0, y: 0 }
const a2 = Cell { x: 0, y: 1 }
const c1 = Cell { x: 2, y: 0 }
const c2 = Cell { x: 2, y: 1 }

test "a block on the wrong cells has one pole missing and one astray" {
  card = packed(3, 2, [Block(:bar)])
  attempt = packed(3, 2, [Block(:bar).shifted(0, 1)])
  expect nearest_clue(card, attempt, middle_of(c1)) == :missing_pole(c1)
  expect nearest_clue(card, attempt, middle_of(a2)) == :stray_pole(a2)
}

test "a reversed block makes poles meet that should repel, and the other way round" {
  lower = Block(:bar).shifted(0, 1)
  alike = packed(3, 2, [Block(:bar), lower])
  unlike = packed(3, 2, [Block(:bar), lower.reversed()])
  expect nearest_clue(unlike, alike, middle_of(a1)) == :should_meet(a1, a2)
  expect nearest_clue(alike, unlike, middle_of(c1)) == :should_repel(c1, c2)
}

test "reversing every pole changes no clue" (seed: u16, x: u16, y: u16) {
  card = random_packing(4, 3, seed) else panic("nothing was dealt")
  attempt = random_packing(4, 3, Int(seed) + 1) else panic("nothing was dealt")
  ring = Point { x, y }
  expect nearest_clue(card, attempt.reversed(), ring) == nearest_clue(card, attempt, ring)
  expect nearest_clue(card, card.reversed(), ring) is none
}

test "every cell is searched for a clue, up to the far corner" {
  (x, y) = (each(0..4), each(0..3))
  domino = if x == 3 { Block(:domino).shifted(2, y) } else { Block(:domino).shifted(x, y) }
  (with_domino, empty) = (packed(4, 3, [domino]), packed(4, 3, []))
  cell = Cell { x, y }
  expect nearest_clue(with_domino, empty, middle_of(cell)) == :missing_pole(cell)
  expect nearest_clue(empty, with_domino, middle_of(cell)) == :stray_pole(cell)
}
