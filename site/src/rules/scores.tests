test "the fewest taps are kept, and a dealt card isn't counted as a lesson" {
  var scores = Scores()
  for taps in [4, 2, 3] { scores.record(:lesson(1), Score { taps }) }
  scores.record(:lesson(3), Score { taps: 1 })
  scores.record(:dealt(:small, 2), Score { taps: 1 })
  expect scores.best(:lesson(1)) == Score { taps: 2 }
  expect scores.lessons_matched() == 2
  expect scores.first_unmatched() == :lesson(2)
}

test "the best win has the fewest hints, and then the fewest taps" {
  var scores = Scores()
  for (taps, hints, best) in [
    (2, 3, (2, 3)),
    (5, 2, (5, 2)),
    (1, 3, (5, 2)),
    (4, 2, (4, 2)),
    (9, 0, (9, 0)),
    (1, 1, (9, 0)),
  ] {
    scores.record(:lesson(1), Score { taps, hints })
    scores = json.decode<Scores>(json.encode(scores))
    expect scores.best(:lesson(1)) == Score { taps: best.0, hints: best.1 }
    expect scores.lessons_matched() == 1
  }
}
