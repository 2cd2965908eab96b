// The magnetic field over a tray, and the lines that filings make in it.
//
// Each pole pushes or pulls with a strength of one over the distance, as in a flat world. The sums
// are in whole numbers, so that reversing the poles reverses the field exactly.
import ./block { Cell }
import ./poles { Pole, cells_with, has_same_poles, line_up }
import ./tray { Piece, Tray }

pub const units_per_cell = 800
pub const pole_strength = 100_000_000

// A point on the paper, in units from the tray's top left corner.
pub data Point { x: Int, y: Int }

// The field at a point. It points away from north poles and toward south ones.
pub data Force { x: Int, y: Int }

// The way that a filing lies, in degrees clockwise from level. A filing has no head or tail, so
// half a turn covers them all.
pub type Slant = Int where 0 <= it < 180

pub fn middle_of(cell: Cell) -> Point {
  Point {
    x: cell.x * units_per_cell + units_per_cell / 2,
    y: cell.y * units_per_cell + units_per_cell / 2,
  }
}

pub fn Point.distance_squared(self, other: Point) -> Int {
  (@x - other.x) * (@x - other.x) + (@y - other.y) * (@y - other.y)
}

type Axis = across | down

// One pole's push along an axis. It's straight away from the pole, and falls off with the distance.
spec fn push(pole: Cell, point: Point, axis: Axis) -> Int {
  right = point.x - (2 * pole.x + 1) * (units_per_cell / 2)
  below = point.y - (2 * pole.y + 1) * (units_per_cell / 2)
  spread = right * right + below * below
  if spread == 0 { return 0 }
  (if axis == :across { right } else { below }) * pole_strength / spread
}

spec fn total_push(poles: [Cell], point: Point, axis: Axis) -> Int {
  poles.sum(pole => push(pole, point, axis))
}

// North poles push, and south poles pull.
spec fn net_push(pieces: [Piece], point: Point, axis: Axis) -> Int {
  total_push(cells_with(pieces, :north), point, axis)
    - total_push(cells_with(pieces, :south), point, axis)
}

fn push_from(pole: Cell, point: Point) -> Force {
  claim result.x == push(pole, point, :across) and result.y == push(pole, point, :down)

  middle = middle_of(pole)
  spread = point.distance_squared(middle)
  if spread == 0 { return Force { x: 0, y: 0 } }
  Force {
    x: (point.x - middle.x) * pole_strength / spread,
    y: (point.y - middle.y) * pole_strength / spread,
  }
}

spec fn is_field_of(force: Force, pieces: [Piece], point: Point) -> Bool {
  force.x == net_push(pieces, point, :across) and force.y == net_push(pieces, point, :down)
}

fn force_of(piece: Piece, point: Point) -> Force {
  claim is_field_of(result, [piece], point)

  if piece.place != :in_tray { return Force { x: 0, y: 0 } }
  north = push_from(piece.block.north, point)
  south = push_from(piece.block.south, point)
  Force { x: north.x - south.x, y: north.y - south.y }
}

// The combined field of the blocks that are in the tray.
pub fn force_at(tray: Tray, point: Point) -> Force {
  claim is_field_of(result, tray.pieces, point)

  forces = tray.pieces.map(piece => force_of(piece, point))
  proof fields_add_up(forces, tray.pieces, point)
  Force { x: forces.sum(force => force.x), y: forces.sum(force => force.y) }
}

proof fn fields_add_up(forces: [Force], pieces: [Piece], point: Point) {
  require forces.size == pieces.size
  require every i, force in forces { is_field_of(force, [pieces[i]], point) }
  claim forces.sum(force => force.x) == net_push(pieces, point, :across)
  claim forces.sum(force => force.y) == net_push(pieces, point, :down)

  last = forces.size - 1
  if last >= 0 {
    fields_add_up(forces[..last], pieces[..last], point)
    prove pieces == pieces[..last] + [pieces[last]]
  }
}

// This is none where the field cancels out, and filings lie any way.
pub fn Force.slant(self) -> Slant? {
  if @x == 0 and @y == 0 { return none }
  points_down = @y > 0 or (@y == 0 and @x > 0)
  if points_down { degrees(@x, @y) } else { degrees(-@x, -@y) }
}

fn degrees(x: Int, y: Int) -> Slant {
  F64(y).atan2(F64(x)).to_degrees().round().to_int_clamped(0, 180) % 180
}

pub fn slant_at(tray: Tray, point: Point) -> Slant? { force_at(tray, point).slant() }

pub proof fn reversing_turns_no_filing(tray: Tray, point: Point) {
  claim slant_at(tray.reversed(), point) == slant_at(tray, point)

  poles.reversing_gives_the_same_poles(tray)
  the_same_poles_give_the_same_slant(tray, tray.reversed(), point)
}

pub proof fn the_same_poles_give_the_same_slant(card: Tray, attempt: Tray, point: Point) {
  require has_same_poles(card, attempt)
  claim if slant_at(card, point) returns theirs and slant_at(attempt, point) returns ours {
    ours == theirs
  }

  pushes_agree(card, :north, attempt, :north, point)
  pushes_agree(card, :south, attempt, :south, point)
  pushes_agree(card, :north, attempt, :south, point)
  pushes_agree(card, :south, attempt, :north, point)
}

proof fn pushes_agree(card: Tray, theirs: Pole, attempt: Tray, ours: Pole, point: Point) {
  claim every axis: Axis {
    if line_up(card, theirs, attempt, ours) {
      total_push(cells_with(card.pieces, theirs), point, axis)
        == total_push(cells_with(attempt.pieces, ours), point, axis)
    }
  }

  if line_up(card, theirs, attempt, ours) {
    poles.only_the_order_differs(card, theirs, attempt, ours)
  }
}
