test "the fewest taps are kept, and a dealt card isn't counted as a lesson" {
  var scores = Scores()
  for taps in [4, 2, 3] { scores.record(:lesson(1), taps) }
  scores.record(:lesson(3), 1)
  scores.record(:dealt(:small, 2), 1)
  expect scores.best(:lesson(1)) == 2
  expect scores.lessons_matched() == 2
  expect scores.first_unmatched() == :lesson(2)
}
