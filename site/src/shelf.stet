// Where each card's game waits between visits. Each has a key of its own, so that tabs on different
// cards never write over each other.
import json
import ./rules/card { Card, CardId }
import ./rules/game { Game }
import ./rules/saved_game { SavedGame, resume }

pub fn key_for(id: CardId) -> Text { "game/{id.code()}" }

pub fn load(id: CardId) -> Game {
  text = Storage.get(:local, key_for(id)) else return Game(Card(id))
  resume(Card(id), json.try_decode<SavedGame>(text))
}

// A win ends the saved game. If the browser can't save, play goes on.
pub fn save(game: Game) {
  text = if game.is_won { none } else { some(json.encode(SavedGame(game))) }
  _ = Storage.set(:local, key_for(game.card.id), text)
}
