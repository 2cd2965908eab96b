import ./card { Card, CardId, TraySize }
import ./course { lessons }

expect solutions(Card(:lesson(12)).answer).size == 18

// The two bars are level or upright, with their poles either way round.
expect solutions(Card(:lesson(2)).answer).size == 4

// Lays the rack's blocks in turn, in every pose on every cell, wherever their poles are the goal's.
fn plain_solutions(card: Card, goal: Tray) -> List<Tray> {
  var trays: List<Tray> = [card.starting_tray()]
  for index, piece in card.starting_tray().pieces {
    places = (piece.block.poses() + piece.block.reversed().poses())
      .flat_map(pose => goal.cells().map(corner => pose.moved_to(corner)))
      .filter(
        block => pole_at(goal, block.north) == :north and pole_at(goal, block.south) == :south
      )
    var fuller = List<Tray>()
    for tray in trays {
      for block in places {
        var next = copy tray
        if next.lay(index, block) and not fuller.any(other => other.looks_like(next)) {
          fuller.push(next)
        }
      }
    }

    trays = fuller
  }

  trays
}

fn agrees_with_plain_search(id: CardId) -> Bool {
  card = Card(id)
  found = solutions(card.answer)
  expected = plain_solutions(card, card.answer) + plain_solutions(card, card.answer.reversed())
  found.size == expected.size and expected.all(tray => found.any(other => other.looks_like(tray)))
}

test "a lesson's solutions are those that a plain search finds" {
  expect agrees_with_plain_search(:lesson(each(1..=lessons.size)))
}

test "and so are a dealt card's" (size: TraySize, seed: u32) {
  expect agrees_with_plain_search(:dealt(size, seed))
}
