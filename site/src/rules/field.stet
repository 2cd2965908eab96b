// The magnetic field over a tray, and the lines that filings make in it.
//
// Each pole pushes or pulls with a strength of one over the distance, as in a flat world. The sums
// are in whole numbers, so that reversing the poles reverses the field exactly.
import ./block { Cell }
import ./tray { Piece, Tray }

pub const units_per_cell = 800
pub const pole_strength = 100_000_000

// A point on the paper, in units from the tray's top left corner.
pub data Point { x: Int, y: Int }

// The field at a point. It points away from north poles and toward south ones.
pub data Force { x: Int, y: Int }

// The way that a filing lies, in degrees clockwise from level. A filing has no head or tail, so
// half a turn covers them all.
pub type Slant = Int where 0 <= it < 180

pub fn middle_of(cell: Cell) -> Point {
  Point {
    x: cell.x * units_per_cell + units_per_cell / 2,
    y: cell.y * units_per_cell + units_per_cell / 2,
  }
}

pub fn Point.distance_squared(self, other: Point) -> Int {
  (@x - other.x) * (@x - other.x) + (@y - other.y) * (@y - other.y)
}

fn push_from(pole: Cell, point: Point) -> Force {
  middle = middle_of(pole)
  spread = point.distance_squared(middle)
  if spread == 0 { return Force { x: 0, y: 0 } }
  Force {
    x: (point.x - middle.x) * pole_strength / spread,
    y: (point.y - middle.y) * pole_strength / spread,
  }
}

fn force_of(piece: Piece, point: Point) -> Force {
  if piece.place != :in_tray { return Force { x: 0, y: 0 } }
  north = push_from(piece.block.north, point)
  south = push_from(piece.block.south, point)
  Force { x: north.x - south.x, y: north.y - south.y }
}

fn forces_at(tray: Tray, point: Point) -> List<Force> {
  tray.pieces.map(piece => force_of(piece, point))
}

// The combined field of the blocks that are in the tray.
pub fn force_at(tray: Tray, point: Point) -> Force {
  forces = forces_at(tray, point)
  Force { x: forces.sum(force => force.x), y: forces.sum(force => force.y) }
}

// This is none where the field cancels out, and filings lie any way.
pub fn Force.slant(self) -> Slant? {
  if @x == 0 and @y == 0 { return none }
  points_down = @y > 0 or (@y == 0 and @x > 0)
  if points_down { degrees(@x, @y) } else { degrees(-@x, -@y) }
}

fn degrees(x: Int, y: Int) -> Slant {
  F64(y).atan2(F64(x)).to_degrees().round().to_int_clamped(0, 180) % 180
}

pub fn slant_at(tray: Tray, point: Point) -> Slant? { force_at(tray, point).slant() }

pub proof fn reversing_turns_no_filing(tray: Tray, point: Point) {
  claim slant_at(tray.reversed(), point) == slant_at(tray, point)

  // Each block's force is reversed, so their sum is too, and a slant ignores which way that points.
  reversed = tray.reversed()
  opposites_add_up(forces_at(tray, point), forces_at(reversed, point))
}

proof fn opposites_add_up(forces: [Force], opposites: [Force]) {
  require forces.size == opposites.size
  require every i, force in forces { opposites[i].x == -force.x and opposites[i].y == -force.y }
  claim opposites.sum(force => force.x) == -forces.sum(force => force.x)
  claim opposites.sum(force => force.y) == -forces.sum(force => force.y)

  last = forces.size - 1
  if last >= 0 { opposites_add_up(forces[..last], opposites[..last]) }
}
