import ./rules/fixtures { two_bars }

const nothing = Effects {
  outcome: :done,
  needs_saving: false,
  changed_laid_blocks: false,
  tapped: false,
  just_won: false,
}

test "a move, a mark or a tap is saved, and choosing a block or a refused drop isn't" {
  (command, expected) = each(
    (Command.choose(0), nothing),
    (Command.drop([], Cell { x: 0, y: 0 }), Effects { ..nothing, outcome: :no_room }),
    (Command.nudge(:up), Effects { ..nothing, needs_saving: true, changed_laid_blocks: true }),
    (Command.mark(Cell { x: 1, y: 1 }), Effects { ..nothing, needs_saving: true }),
    (Command.tap, Effects { ..nothing, needs_saving: true, tapped: true }),
  )

  var game = two_bars()
  expect carry_out(command, edit game) == expected
}

test "a card is won just once, and nothing is saved after that" {
  var game = two_bars()
  game.twist(:swap_poles)
  expect carry_out(:tap, edit game)
    == Effects { ..nothing, needs_saving: true, tapped: true, just_won: true }
  expect carry_out(:tap, edit game) == Effects { ..nothing, tapped: true }
  expect carry_out(:empty_tray, edit game) == Effects { ..nothing, changed_laid_blocks: true }
}
