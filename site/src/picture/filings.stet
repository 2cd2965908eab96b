// Where each filing comes to rest.
//
// Real filings cling to one another and form chains. To get that look cheaply, each one here slides
// sideways to the nearest of a set of evenly spaced field lines.
import math { pi, tau }
import random
import ../rules/field { force_at, pole_strength, units_per_cell }
import ../rules/tray { Tray }
import ./sheet { Grid, Vector, cell_center, sheet_height, sheet_width }

const filing_count = 12_000
const bare_edge = 26.0
const fewest_lines_per_pole = 18.0
const widest_line_spacing = 15.0
const crowding_radius = 0.5

// A filing before it has felt any field. `quirk` is from 0 to 1, and keeps them from all acting
// alike.
pub data Grain { spot: Vector, angle: F64, length: F64, quirk: F64, stray: F64 }

// `strength` is 1 in the field that's one cell away from a lone pole.
pub data Filing { spot: Vector, angle: F64, length: F64, strength: F64 }

data Poles { north: Vector, south: Vector }

pub fn sprinkle(seed: Int, count: Int = filing_count) -> List<Grain> {
  var rng = random.new(seed)
  List.filled_by(count, _ => Grain {
    spot: Vector {
      x: bare_edge + rng.float() * (sheet_width - 2.0 * bare_edge) + 2.0 * rng.normal(),
      y: bare_edge + rng.float() * (sheet_height - 2.0 * bare_edge) + 2.0 * rng.normal(),
    },
    angle: rng.float() * pi,
    length: 2.5 + 4.0 * rng.float(),
    quirk: rng.float(),
    stray: 0.7 * rng.normal(),
  })
}

pub fn settle(grains: [Grain], tray: Tray) -> List<Filing> {
  grid = Grid(tray)
  poles = tray.laid().map(block => Poles {
    north: grid.spot(cell_center(block.north)),
    south: grid.spot(cell_center(block.south)),
  })

  grains.map(grain => {
    drawn_in = grain.spot + attraction(poles, grain.spot, crowding_radius * grid.cell_size)
    lie_down(grain, join_chain(grain, drawn_in, poles), tray, grid)
  })
}

// Filings that are near a pole crowd toward it.
fn attraction(poles: [Poles], spot: Vector, radius: F64) -> Vector {
  for pair in poles {
    for pole in [pair.north, pair.south] {
      nearness = 1.0 - (pole - spot).length() / radius
      if nearness > 0.0 { return (pole - spot) * (0.8 * nearness) }
    }
  }

  Vector {}
}

fn join_chain(grain: Grain, start: Vector, poles: [Poles]) -> Vector {
  here = flux_at(poles, start)
  steepness = here.slope.length()

  // Where chains spread too far apart, new ones form between them.
  var step = tau / fewest_lines_per_pole
  for _ in 0..5 {
    if step < steepness * widest_line_spacing * (0.8 + 0.5 * grain.quirk) {
      line = (here.level / step).round() * step
      slide = (line - here.level) / steepness + grain.stray * here.slope.x.sign()
      return start + here.slope * (slide / steepness)
    }

    step /= 2.0
  }

  start
}

// Field lines are the contours of `level`, which adds up the bearings from the poles.
data Flux { level: F64 = 0.0, slope: Vector = Vector {} }

fn flux_at(poles: [Poles], spot: Vector) -> Flux {
  var total = Flux {}
  for pair in poles {
    north = bearing(spot - pair.north)
    south = bearing(spot - pair.south)
    total.level += north.level - south.level
    total.slope += north.slope - south.slope
  }

  total
}

fn bearing(offset: Vector) -> Flux {
  spread = max(offset.x * offset.x + offset.y * offset.y, 1.0)
  Flux {
    level: offset.y.atan2(offset.x),
    slope: Vector { x: -offset.y / spread, y: offset.x / spread },
  }
}

// A filing lies along the same field that's judged. A weak field only turns it part of the way.
fn lie_down(grain: Grain, spot: Vector, tray: Tray, grid: Grid) -> Filing {
  force = force_at(tray, grid.point_at(spot))
  strength = F64(force.x).hypot(F64(force.y)) * F64(units_per_cell) / F64(pole_strength)
  along = force.slant().map(slant => F64(slant).to_radians()) else grain.angle
  slack = 0.08 + 0.92 / (1.0 + 150.0 * strength * strength)
  angle = along + slack * shortest_swing(along, grain.angle)
  Filing { spot, angle, length: grain.length * (0.7 + 0.35 * min(strength, 2.5)), strength }
}

// The smallest turn that brings one line onto another.
pub fn shortest_swing(from: F64, to: F64) -> F64 { to - from - ((to - from) / pi).round() * pi }
