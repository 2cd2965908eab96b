// What the page says about a game.
import ./rules/tray { Piece }

pub fn describe_piece(piece: Piece) -> Text {
  block = piece.block
  match piece.place {
    :on_rack => "{block.shape.name}, on the rack"
    :in_hand => "{block.shape.name}, held above the tray"
    :in_tray => "{block.shape.name}, north at {block.north.label()}, south at {block.south.label()}"
  }
}
