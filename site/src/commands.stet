// What the buttons, keys and pointer can ask for, and when each of them applies.
import widgets/shortcuts
import ./rules/block { Block, Cell }
import ./rules/game { Game, Twist }

pub table Direction | x: Int | y: Int {
  left              | -1     | 0
  right             | 1      | 0
  up                | 0      | -1
  down              | 0      | 1
}

pub type Command =
  | choose(Int)
  | let_go
  | twist(Twist)
  | nudge(Direction)
  // The end of a drag. With no corner, the block is dropped on the rack.
  | drop(twists: List<Twist>, corner: Cell?)
  | take_out
  | mark(Cell)
  | reverse_every_pole
  | empty_tray
  | undo
  | tap
  | hint

// What the message has to say about the last command.
pub type Outcome = done | no_room | hinted(Block) | nothing_to_mend

// What a command did, which decides what's said, saved and heard.
pub data Effects {
  outcome: Outcome,
  needs_saving: Bool,
  changed_laid_blocks: Bool,
  tapped: Bool,
  just_won: Bool,
}

pub type Shortcut = shortcuts.Command<Command>

// The keys that the help lists. It covers the numbers and the arrows in a sentence.
pub fn listed_shortcuts() -> List<Shortcut> {
  [
    Shortcut { id: :twist(:turn), label: "Turn", keys: "r" },
    Shortcut { id: :twist(:flip), label: "Flip over", keys: "f" },
    Shortcut { id: :twist(:swap_poles), label: "Swap poles", keys: "s" },
    Shortcut { id: :tap, label: "Tap the paper", keys: "t" },
    Shortcut { id: :hint, label: "Hint", keys: "h" },
    Shortcut { id: :take_out, label: "Put back on the rack", keys: "backspace" },
    Shortcut { id: :let_go, label: "Let go", keys: "escape" },
    Shortcut { id: :undo, label: "Undo", keys: "mod+z" },
    Shortcut { id: :reverse_every_pole, label: "Reverse every pole", keys: "shift+s" },
    Shortcut { id: :empty_tray, label: "Empty the tray", keys: "shift+backspace" },
  ]
}

pub fn applies(command: Command, game: Game) -> Bool {
  match command {
    :choose(_) | :mark(_) | :tap => true
    :let_go | :twist(_) | :nudge(_) | :drop(_, _) | :take_out => game.selected is not none
    :reverse_every_pole => not game.tray.laid().is_empty() or not game.marks.is_empty()
    :empty_tray => not game.tray.laid().is_empty()
    :undo => game.can_undo()
    :hint => not game.is_won
  }
}

// Whether holding its key down gives a command again. A hint can't be taken back, so a press gives
// just one. A button ignores repeats by itself.
pub fn can_repeat(command: Command) -> Bool { command != :hint }

// The keys that do something now. The rest are left to the browser, so that the arrows can scroll.
pub fn shortcuts_for(game: Game) -> List<Shortcut> {
  numbers = List.filled_by(game.tray.pieces.size, index => Shortcut {
    id: :choose(index),
    label: "Choose a block",
    keys: "{index + 1}",
  })

  arrows = Direction.all.map(way => Shortcut { id: :nudge(way), label: "Move", keys: way.name })
  (listed_shortcuts() + numbers + arrows).filter(shortcut => applies(shortcut.id, game))
}

pub fn carry_out(command: Command, edit game: Game) -> Effects {
  (old_tray, old_marks, was_won) = (copy game.tray, copy game.marks, game.is_won)
  outcome = make_move(command, edit game)
  tapped = command == :tap
  Effects {
    outcome,
    // A win ends the saved game, so the moves that follow it aren't saved.
    needs_saving: not was_won and (tapped or game.tray != old_tray or game.marks != old_marks),
    changed_laid_blocks: game.tray.laid() != old_tray.laid(),
    tapped,
    just_won: game.is_won and not was_won,
  }
}

fn make_move(command: Command, edit game: Game) -> Outcome {
  match command {
    :choose(index) => game.select(index)
    :let_go => game.select(none)
    :twist(twist) => game.twist(twist)
    :nudge(direction) => game.nudge(direction.x, direction.y)
    :drop(twists, some(corner)) => if not game.lay_at(corner, twists) { return :no_room }
    :drop(twists, none) => game.take_out(twists)
    :take_out => game.take_out()
    :mark(cell) => game.mark(cell)
    :reverse_every_pole => game.reverse_every_pole()
    :empty_tray => game.empty_tray()
    :undo => game.undo()
    :tap => game.tap()
    :hint => return if game.hint() is some(block) { :hinted(block) } else { :nothing_to_mend }
  }

  :done
}
