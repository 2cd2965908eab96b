// The game that's on the table.
import ./rules/card { Card }
import ./rules/game { Game }

pub var game = Game(Card(:lesson(1)))
