// Where each card's game waits between visits. Each has a key of its own, so that tabs on different
// cards never write over each other.
import json
import ./rules/card { Card, CardId }
import ./rules/game { Game }
import ./rules/saved_game { SavedGame, resume }
import ./rules/scores { Score }

pub const key_prefix = "game/"

pub fn key_for(id: CardId) -> Text { "{key_prefix}{id.code()}" }

// One card's saved game, as this tab last read or wrote it.
pub type Entry { id: CardId, seen: Text? }

pub fn Entry.new(id: CardId) -> Entry { Entry { id, seen: Storage.get(:local, key_for(id)) } }

pub fn Entry.game(self) -> Game {
  text = @seen else return Game(Card(@id))
  resume(Card(@id), json.try_decode<SavedGame>(text))
}

// This is none unless the card is in progress. A card with nothing saved needn't be made at all.
pub fn Entry.score_so_far(self) -> Score? {
  if @seen is none { none } else { @game().score_so_far() }
}

// Whether another tab has changed the saved game since.
pub fn Entry.is_stale(self) -> Bool {
  found = Storage.get(:local, key_for(@id))

  // Storage that's been shut off looks as empty as it does after a win, but refuses a removal.
  found != @seen and (found is not none or Storage.set(:local, key_for(@id), none))
}

// A win ends the saved game. If the browser can't save, play goes on.
pub fn Entry.save(edit self, game: Game) {
  // It never writes over a game that this tab hasn't seen.
  claim before Storage.set(area, key, _) {
    last Storage.get(area, key) returned found and found == old @seen
  }

  // What it has seen changes just when the browser takes the save.
  claim every Storage.set(_, _, text) returned is_saved {
    @seen == if is_saved { text } else { old @seen }
  }

  claim if Storage.set never called { @seen == old @seen }

  key = key_for(@id)
  text = if game.is_won { none } else { some(json.encode(SavedGame(game))) }
  if Storage.get(:local, key) == @seen and Storage.set(:local, key, text) { @seen = text }
}
