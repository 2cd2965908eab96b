// A press on the workbench, from when the pointer goes down until it lifts.
import ./commands { Command }
import ./picture/bench {
  Carried, hand_station, is_on_cell, is_on_sheet, landing, piece_at, tray_station,
}
import ./picture/sheet { Grid, Vector }
import ./rules/game { Game, Twist }

// A press that wanders less than this is a click.
const least_drag = 10.0

pub type Grip {
  pub readonly pointer: Int,
  pub readonly piece: Int?,
  was_selected: Bool,
  start: Vector,
  spot: Vector,
  // From the pointer to the block's middle.
  reach: Vector = Vector {},
  is_dragging: Bool = false,
  twists: List<Twist> = [],
}

pub fn Grip.new(game: Game, pointer: Int, spot: Vector) -> Grip {
  piece = piece_at(game.tray, spot)
  var grip = Grip { pointer, piece, was_selected: piece == game.selected, start: spot, spot }
  if piece is some(index) {
    (grid, taken) = (Grid(game.tray), game.tray.pieces[index])
    match taken.place {
      :in_tray => grip.reach = tray_station(grid, taken.block).center - spot
      :in_hand => grip.reach = hand_station(grid, taken.block).center - spot
      :on_rack => {}
    }
  }

  grip
}

pub fn Grip.move_to(edit self, spot: Vector) {
  @spot = spot
  if (spot - @start).length() >= least_drag { @is_dragging = true }
}

pub fn Grip.twist(edit self, twist: Twist) { @twists.push(twist) }

pub fn Grip.carried(self) -> Carried? {
  if @is_dragging {
    Carried { index: try @piece, twists: @twists, center: @spot + @reach, held_at: @spot }
  } else {
    none
  }
}

// What letting go now would do. Until then the block keeps its place and pose in the game.
pub fn Grip.outcome(self, game: Game) -> Command? {
  claim if result == :tap { not is_on_cell(game.tray, @start) }

  if @carried() is some(carried) { return :drop(@twists, landing(game.tray, carried)?.corner()) }

  if @is_dragging { return none }
  if @piece is none {
    if is_on_cell(game.tray, @start) { return none }
    return if is_on_sheet(@spot) { :tap } else { :let_go }
  }

  if @was_selected { :twist(:turn) } else { none }
}
