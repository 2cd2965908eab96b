import ./rules/block { Block, Cell }
import ./rules/fixtures { packed }

expect degrees(7) == "0.7°" and degrees(199) == "19.9°"

expect score_phrases(Score { taps: 1 }) == ["1 tap"]
expect score_phrases(Score { taps: 2, hints: 1 }) == ["2 taps,", "1 hint"]

test "a win is told apart as the card's packing, its reverse or another" {
  level = packed(2, 2, [Block(:domino), Block(:domino).shifted(0, 1).reversed()])
  upright = Block(:domino).turned()
  other = packed(2, 2, [upright, upright.shifted(1, 0).reversed()])
  expect describe_win(level, level).contains("very packing")
  expect describe_win(level, level.reversed()).contains("Every pole is the reverse")
  expect describe_win(level, other).contains("different packing")
}

test "each clue is put the right way round" {
  (a, b) = (Cell { x: 0, y: 1 }, Cell { x: 2, y: 1 })
  expect explain(:missing_pole(a)).starts_with("On the card, lines burst out of A2")
  expect explain(:stray_pole(b)).starts_with("You have a pole at C2")
  expect explain(:should_meet(a, b)).starts_with("On the card, A2 and C2 attract")
  expect explain(:should_repel(a, b)).starts_with("On the card, A2 and C2 repel")
}

test "blocks on the card's cells are a different packing if their poles lie elsewhere" {
  square = packed(2, 2, [Block(:square)])
  expect describe_win(square, packed(2, 2, [Block(:square).turned()])).contains("different packing")
}
