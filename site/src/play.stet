// The game that's on the table. The page's address says which card it's for.
import browser
import router
import storage
import ./commands { Command, Outcome, carry_out }
import ./feedback
import ./pointer
import ./rules/card { CardId, TraySize }
import ./rules/course { lessons }
import ./rules/scores { Score, Scores }
import ./shelf

const deals_per_size = 100_000

live saved_scores = storage.slot("scores", Scores())
pub live scores = @saved_scores.value

var entry = shelf.Entry(card_in_address())
live other_tabs = storage.watch(shelf.key_prefix, on.outside_change: catch_up())

pub var game = @entry.game()
pub var round = 0
pub var outcome = Outcome.done

// Each game that's loaded brings its own filings, even within a round.
pub var loads = 0

fn card_in_address() -> CardId {
  CardId.parse(router.query("card") else "") else @scores.first_unmatched() else :lesson(1)
}

task follow_address {
  restart on router.url

  id = card_in_address()
  if id != @game.card.id { start(id) }
  if router.query("card") != id.code() { router.replace("?card={id.code()}") }
}

// Back can wake a page that the browser had frozen, and its card may have been played since.
task follow_waking {
  loop {
    showing = await window.next_pageshow()
    if showing.persisted { start(@game.card.id) }
  }
}

fn start(id: CardId) {
  load(id)
  @round += 1
}

fn load(id: CardId) {
  @entry = shelf.Entry(id)
  @game = @entry.game()
  @loads += 1
  @outcome = :done
  pointer.call_off()
}

// Takes up another tab's change to this card's game. It's no new round, which would lose the focus
// and the very press that led here.
pub fn catch_up() {
  if @game.is_won or not @entry.is_stale() { return }
  load(@game.card.id)
  @saved_scores.read_again()
}

// The card that's already on the table is only started again if it has been won.
pub fn open(id: CardId) {
  if id != @game.card.id { router.push("?card={id.code()}") } else if @game.is_won { start(id) }
}

pub fn open_next() {
  open(match @game.card.id {
    :lesson(number) if number < lessons.size => :lesson(number + 1)
    :lesson(_) => new_deal(:large)
    :dealt(size, _) => new_deal(size)
  })
}

pub fn new_deal(size: TraySize) -> CardId { :dealt(size, u32(Random.below(deals_per_size))) }

// Views go through controls.handle, which catches up first.
pub fn run(command: Command) {
  effects = carry_out(command, edit @game)
  @outcome = effects.outcome
  if effects.needs_saving { @entry.save(@game) }
  if effects.just_won { record_win(@game.card.id, @game.score()) }
  feedback.give(effects)
}

fn record_win(id: CardId, score: Score) { @saved_scores.change(it => it.record(id, score)) }
