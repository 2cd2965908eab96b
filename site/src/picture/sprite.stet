// A block as it's shown, which glides and spins to catch up with the game.
import math { pi }
import ../rules/block { Block }
import ../rules/tray { Tray }
import ./bench {
  Carried, Station, hand_offset, hand_station, hand_tilt, rack_station, tray_station,
}
import ./sheet { Grid, Vector }

const catching_up_rate = 18.0

// `spin` is the angle that's left to turn through, and `facing` goes from -1 to 1 during a flip.
pub data Sprite { block: Block, station: Station, spin: F64 = 0.0, facing: F64 = 1.0 }

// How a piece looks once it has caught up.
pub fn Sprite.new(tray: Tray, index: Int, carried: Carried?) -> Sprite {
  grid = Grid(tray)
  if carried is some(dragged) and dragged.index == index {
    under_pointer = Station { center: dragged.center, cell_size: grid.cell_size }
    return Sprite { block: dragged.block(tray), station: under_pointer }
  }

  piece = tray.pieces[index]
  var station = tray_station(grid, piece.block), spin = 0.0
  if piece.place == :on_rack {
    station = rack_station(tray, index)
  } else if piece.place == :in_hand {
    station = hand_station(grid, piece.block)
    station.center += hand_offset
    spin = hand_tilt
  }

  Sprite { block: piece.block, station, spin }
}

pub fn Sprite.follow(edit self, goal: Sprite, seconds: F64) {
  if goal.block != @block {
    before = @block.moved_to(goal.block.corner())
    if goal.block == before.turned().moved_to(before.corner()) {
      @spin -= pi / 2.0
    } else if goal.block != before and goal.block == before.flipped() {
      @facing = -@facing
    }

    @block = goal.block
  }

  @station.center.x = approach(@station.center.x, goal.station.center.x, seconds)
  @station.center.y = approach(@station.center.y, goal.station.center.y, seconds)
  @station.cell_size = approach(@station.cell_size, goal.station.cell_size, seconds)
  @spin = approach(@spin, goal.spin, seconds)
  @facing = approach(@facing, 1.0, seconds)
}

// Eases toward a goal, and ends exactly on it so that the page can stop drawing.
pub fn approach(value: F64, goal: F64, seconds: F64) -> F64 {
  left = (value - goal) * (-catching_up_rate * seconds).exp()
  if left.abs() < 0.005 { goal } else { goal + left }
}
