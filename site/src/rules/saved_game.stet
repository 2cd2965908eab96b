// What's kept of a game between visits, and how it's checked when it comes back.
import json { Json }
import ./block { Block, Cell, is_same_magnet }
import ./card { Card }
import ./game { Game }
import ./pattern { judge }
import ./pencil { Marks }
import ./poles
import ./tray { Piece, Tray }

// `tapped` is the tray as it was at the last tap. The figure, the ring and the clue follow from it.
pub data SavedGame { tray: Tray, tapped: Tray?, taps: Int, hints: Int = 0, marks: Marks = Map() }
SavedGame is Json { is_saved = true }

pub fn SavedGame.new(game: Game) -> SavedGame {
  SavedGame {
    tray: game.tray.put_away(),
    tapped: game.settled?.tray.put_away(),
    taps: game.taps,
    hints: game.hints,
    marks: game.marks,
  }
}

// The card opens afresh unless the saved game is one that could have been played on it.
pub fn resume(take card: Card, saved: SavedGame?) -> Game {
  // Whatever was stored, the player gets just this card's blocks, with none held or chosen.
  claim result.card == card and is_tray_of(card, result.tray)
  claim if result.settled is some(settled) { is_tray_of(card, settled.tray) }
  claim result.selected is none and result.taps >= 0 and result.hints >= 0 and not result.is_won
  claim every cell, _ in result.marks { result.tray.has_cell(cell) }

  if saved is some(found) and found.is_possible(card) {
    Game.resumed(
      card,
      found.tray,
      marks: found.marks,
      tapped: found.tapped,
      taps: found.taps,
      hints: found.hints,
    )
  } else {
    Game(card)
  }
}

spec fn is_tray_of(card: Card, tray: Tray) -> Bool {
  start = card.starting_tray()
  tray.columns == start.columns
    and tray.rows == start.rows
    and tray.pieces.size == start.pieces.size
    and every i, piece in tray.pieces {
      piece.place != :in_hand and is_same_magnet(piece.block, start.pieces[i].block)
    }
}

fn SavedGame.is_possible(self, card: Card) -> Bool {
  if not belongs_to(card, @tray) { return false }
  if not @marks.all((cell, _) => @tray.has_cell(cell)) { return false }
  if not 0 <= @hints <= u32.max_value() { return false }
  tapped = @tapped else return @taps == 0

  // A tap on any block was counted. Nobody taps billions of times, and such a count could overflow.
  fewest_taps = if tapped.laid().is_empty() { 0 } else { 1 }
  fewest_taps <= @taps <= u32.max_value()
    and belongs_to(card, tapped)
    and judge(card.answer, tapped) is :missed(_, _)
}

fn belongs_to(card: Card, tray: Tray) -> Bool {
  claim if result { is_tray_of(card, tray) }

  start = card.starting_tray()
  if (tray.columns, tray.rows, tray.pieces.size) != (start.columns, start.rows, start.pieces.size) {
    return false
  }

  for index, piece in tray.pieces {
    if not is_pose_of(start.pieces[index].block, piece) { return false }
  }

  true
}

fn is_pose_of(magnet: Block, piece: Piece) -> Bool {
  claim if result {
    piece.place != :in_hand and is_same_magnet(piece.block, magnet)
  }

  corner = match piece.place {
    :in_tray => piece.block.corner()
    :on_rack => Cell { x: 0, y: 0 }
    :in_hand => return false
  }

  magnet.poses_either_way_round().any(pose => pose.moved_to(corner) == piece.block)
}

// Unless its saved game is refused, leaving a card changes nothing that a player would lose by.
pub proof fn coming_back_changes_nothing(game: Game) {
  claim if SavedGame(game) returns saved
      and saved.is_possible(game.card) returns true
      and resume(game.card, saved) returns back {
    is_kept(game, back)
  }

  // Putting the last tap's tray away moves none of its poles, so it's judged as it was.
  if game.settled is some(settled)
      and settled.tray.put_away() returns tapped
      and game.tray.put_away() returns now {
    poles.the_same_answer_has_the_same_poles(tapped, settled.tray)
    pattern.only_the_poles_are_judged(game.card.answer, tapped, settled.tray)
    tray.only_the_packings_are_compared(settled.tray, game.tray, tapped, now)
  }
}

spec fn is_kept(game: Game, back: Game) -> Bool {
  back.taps == game.taps
    and back.hints == game.hints
    and back.marks == game.marks
    and back.has_changed() == game.has_changed()
    and back.settled?.verdict == game.settled?.verdict
    and back.tray.pieces.size == game.tray.pieces.size
    and every i, piece in game.tray.pieces {
      if piece.place == :in_tray {
        back.tray.pieces[i] == piece
      } else {
        back.tray.pieces[i].place == :on_rack
      }
    }
}
