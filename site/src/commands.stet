// What the buttons, keys and pointer can ask for, and when each of them applies.
import widgets/shortcuts
import ./rules/block { Cell }
import ./rules/game { Game, Twist }

pub table Direction | x: Int | y: Int {
  left              | -1     | 0
  right             | 1      | 0
  up                | 0      | -1
  down              | 0      | 1
}

pub type Command =
  | choose(Int)
  | let_go
  | twist(Twist)
  | nudge(Direction)
  | lay_at(Cell)
  | take_out
  | reverse_every_pole
  | empty_tray
  | undo
  | tap

pub table keys_for(command: Command) -> Text {
  :choose(index)      => "{index + 1}"
  :let_go             => "escape"
  :twist(:turn)       => "r"
  :twist(:flip)       => "f"
  :twist(:swap_poles) => "s"
  :nudge(direction)   => direction.name
  :take_out           => "backspace"
  :reverse_every_pole => "shift+s"
  :empty_tray         => "shift+backspace"
  :undo               => "mod+z"
  :tap                => "t"
  :lay_at(_)          => ""
}

pub fn applies(command: Command, game: Game) -> Bool {
  match command {
    :choose(_) | :tap => true
    :let_go | :twist(_) | :nudge(_) | :lay_at(_) | :take_out => game.selected is not none
    :reverse_every_pole | :empty_tray => not game.tray.laid().is_empty()
    :undo => game.can_undo()
  }
}

// The keys that do something now. The rest are left to the browser, so that the arrows can scroll.
pub fn shortcuts_for(game: Game) -> List<shortcuts.Command<Command>> {
  var all: List<Command> = [:let_go, :take_out, :reverse_every_pole, :empty_tray, :undo, :tap]
  for index in 0..game.tray.pieces.size { all.push(:choose(index)) }
  for twist in Twist.all { all.push(:twist(twist)) }
  for direction in Direction.all { all.push(:nudge(direction)) }
  all
    .filter(id => applies(id, game))
    .map(id => shortcuts.Command { id, label: "", keys: keys_for(id) })
}

// Returns false if there was no room to lay a block.
pub fn carry_out(command: Command, edit game: Game) -> Bool {
  match command {
    :choose(index) => game.select(index)
    :let_go => game.select(none)
    :twist(twist) => game.twist(twist)
    :nudge(direction) => game.nudge(direction.x, direction.y)
    :lay_at(corner) => return game.lay_at(corner)
    :take_out => game.take_out()
    :reverse_every_pole => game.reverse_every_pole()
    :empty_tray => game.empty_tray()
    :undo => game.undo()
    :tap => game.tap()
  }

  true
}
