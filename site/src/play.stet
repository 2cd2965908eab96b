// The game that's on the table. The page's address says which card it's for.
import router
import ./commands { Command, carry_out }
import ./rules/card { Card, CardId }
import ./rules/game { Game }

pub var game = Game(Card(card_in_address()))

fn card_in_address() -> CardId { CardId.parse(router.query("card") else "") else :lesson(1) }

task follow_address {
  restart on router.url

  id = card_in_address()
  if id != @game.card.id { @game = Game(Card(id)) }
}

pub fn run(command: Command) { carry_out(command, edit @game) }
