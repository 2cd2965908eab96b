// What the page says about a game.
import ./commands { Outcome }
import ./rules/block { Cell }
import ./rules/card { CardId }
import ./rules/clue { Clue, nearest_clue }
import ./rules/course { lessons }
import ./rules/game { Game }
import ./rules/poles { Pole }
import ./rules/scores { Score }
import ./rules/tally { Tally, tally_poles }
import ./rules/tray { Piece, Tray }

pub table describe_card(id: CardId) -> Text {
  :lesson(number) => "Card {number} of {lessons.size}"
  :dealt(size, _) => "A {size.name} card"
}

// A line may break between these phrases, but not inside one.
pub fn score_phrases(score: Score) -> List<Text> {
  taps = score.taps.with_noun("tap", "taps")
  if score.hints == 0 { [taps] } else { ["{taps},", score.hints.with_noun("hint", "hints")] }
}

pub fn describe_piece(piece: Piece) -> Text {
  block = piece.block
  match piece.place {
    :on_rack => "{block.shape.name}, on the rack"
    :in_hand => "{block.shape.name}, held above the tray"
    :in_tray => "{block.shape.name}, north at {block.north.label()}, south at {block.south.label()}"
  }
}

pub fn describe_mark(cell: Cell, mark: Pole?) -> Text {
  if mark is some(pole) { "{cell.label()}, marked {pole.name}" } else { "{cell.label()}, no mark" }
}

pub fn degrees(tenths: Int) -> Text { "{tenths / 10}.{tenths % 10}°" }

pub fn report(game: Game, outcome: Outcome) -> Text {
  // A miss is explained by the clue for its ring, and for the blocks that are now in the tray.
  spec is_about_the_tap =
    outcome != :no_room and game.held() is none and not game.tray.laid().is_empty()
  claim if is_about_the_tap and game.verdict() is some(:missed(_, ring)) {
    nearest_clue(game.card.answer, game.tray, ring) is some(clue)
      and result.ends_with(explain(clue))
  }

  // It has their count of right poles too.
  claim if is_about_the_tap and game.verdict() is some(:missed(_, _)) {
    result.contains(describe_tally(tally_poles(game.card.answer, game.tray)))
  }

  // No count is ever given of other blocks, or beside a figure that's out of date.
  claim before describe_tally(tally) {
    is_about_the_tap
      and game.verdict() is some(:missed(_, _))
      and tally == tally_poles(game.card.answer, game.tray)
  }

  match outcome {
    :no_room => "There's no room for it there. Blocks can't share a cell or cross the tray's wall."
    :hinted(block) =>
      "Hint: {describe_piece(Piece { block, place: :in_tray })}. {describe_tray(game)}"
    :nothing_to_mend if game.verdict() is none => "Nothing to mend. Tap the paper."
    else => describe_tray(game)
  }
}

fn describe_tray(game: Game) -> Text {
  if game.held() is not none or game.tray.laid().is_empty() { return guidance(game) }
  match game.verdict() {
    some(:matched(_)) => "The filings match! {describe_win(game.card.answer, game.tray)}"
    some(:missed(_, ring)) => {
      tally = tally_poles(game.card.answer, game.tray)
      clue = nearest_clue(game.card.answer, game.tray, ring)

      // Every miss has a clue, so the `never` can't be reached.
      "{describe_tally(tally)} The ring marks the biggest difference. {explain(clue else never)}"
    }
    none => guidance(game)
  }
}

fn describe_tally(tally: Tally) -> Text {
  "{tally.right} of {tally.bursts} poles {if tally.right == 1 { "is" } else { "are" }} right."
}

table explain(clue: Clue) -> Text {
  :missing_pole(cell) => "On the card, lines burst out of {cell.label()}, so a pole belongs there."
  :stray_pole(cell)   => "You have a pole at {cell.label()}, where the card has no burst."
  :should_meet(a, b)  => "On the card, {a.label()} and {b.label()} attract. Yours are alike, and repel."
  :should_repel(a, b) => "On the card, {a.label()} and {b.label()} repel. Yours are unlike, and attract."
}

fn describe_win(answer: Tray, tray: Tray) -> Str {
  if tray.looks_like(answer) {
    "You found the very packing that the card was made from."
  } else if tray.looks_like(answer.reversed()) {
    "Every pole is the reverse of the card's, and filings can't tell the difference."
  } else {
    "The card was made from a different packing, but any that matches wins."
  }
}

// What the player could do next.
fn guidance(game: Game) -> Text {
  if game.held() is not none {
    return "It doesn't fit like this, so you're holding it above the tray. Turn it again, or move it."
  }

  match game.tray.pieces.count(piece => piece.place == :on_rack) {
    0 => "Every block is in. Tap the edge of the paper, or the button, to settle the filings."
    left if left < game.tray.pieces.size =>
      "{left.with_noun("block", "blocks")} to go. You can tap the paper at any time."
    else =>
      "Make your filings match the card. Drag a magnet into the tray, turn it, and tap the paper."
  }
}
