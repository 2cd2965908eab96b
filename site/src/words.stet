// What the page says about a game.
import ./rules/game { Game }
import ./rules/tray { Piece }

pub fn describe_piece(piece: Piece) -> Text {
  block = piece.block
  match piece.place {
    :on_rack => "{block.shape.name}, on the rack"
    :in_hand => "{block.shape.name}, held above the tray"
    :in_tray => "{block.shape.name}, north at {block.north.label()}, south at {block.south.label()}"
  }
}

pub fn degrees(tenths: Int) -> Text { "{tenths / 10}.{tenths % 10}°" }

pub fn report(game: Game, was_refused: Bool) -> Text {
  if was_refused {
    return "There's no room for it there. Blocks can't share a cell or cross the tray's wall."
  }

  if game.held() is not none or game.tray.laid().is_empty() { return guidance(game) }
  match game.verdict() {
    some(:matched(_)) => "The filings match."
    some(:missed(_, _)) => "The patterns differ most inside the ring."
    none => guidance(game)
  }
}

// What the player could do next.
fn guidance(game: Game) -> Text {
  if game.held() is not none {
    return "It doesn't fit like this, so you're holding it above the tray. Turn it again, or move it."
  }

  match game.tray.pieces.count(piece => piece.place == :on_rack) {
    0 => "Every block is in. Tap the paper to settle the filings."
    left if left < game.tray.pieces.size => "{left.with_noun("block", "blocks")} to go."
    else => "Drag a block from the rack into the tray. Press it again to turn it."
  }
}
