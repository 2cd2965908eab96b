// The game that's on the table and the best scores, kept in step with what the browser has saved.
import router
import storage
import ./commands { Command, Outcome, carry_out }
import ./feedback
import ./pointer
import ./rules/card { CardId }
import ./rules/scores { Score, Scores }
import ./shelf

live saved_scores = storage.slot("scores", Scores())
pub live scores = @saved_scores.value

var entry = shelf.Entry(card_in_address())
live other_tabs = storage.watch(shelf.key_prefix, on.outside_change: catch_up())

pub var game = @entry.game()
pub var outcome = Outcome.done

// Each game that's loaded brings its own filings, so they're laid afresh whenever this goes up.
pub var loads = 0

// All that the blocks and the overlay are drawn from, other than the card.
pub live appearance = (@game.tray, @game.marks, @game.selected, @game.settled, pointer.carried)

pub fn card_in_address() -> CardId {
  CardId.parse(router.query("card") else "") else @scores.first_unmatched() else :lesson(1)
}

// Replaces the game with the one that's saved for this card. To go to a card, use visit.open.
pub fn load(id: CardId) {
  @entry = shelf.Entry(id)
  @game = @entry.game()
  @loads += 1
  @outcome = :done
  pointer.call_off()
}

// Takes up another tab's change to this card's game. It begins no new visit, since that would lose
// the focus and the very press that led here.
pub fn catch_up() {
  if @game.is_won or not @entry.is_stale() { return }
  load(@game.card.id)
  @saved_scores.read_again()
}

// Views go through controls.handle, which catches up first.
pub fn run(command: Command) {
  effects = carry_out(command, edit @game)
  @outcome = effects.outcome
  if effects.needs_saving { @entry.save(@game) }
  if effects.just_won { record_win(@game.card.id, @game.score()) }
  feedback.give(effects)
}

fn record_win(id: CardId, score: Score) { @saved_scores.change(it => it.record(id, score)) }
