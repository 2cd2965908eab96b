import ../rules/block { Cell }
import ../rules/card { Card, LessonNumber }
import ../rules/game { Twist, twisted }
import ../rules/tray { Place }
import ./bench { piece_at }
import ./sheet { block_center, cell_center }

test "a turned block starts out looking as it did, and is at rest within a second" {
  var tray = Card(:lesson(1)).starting_tray()
  var sprite = Sprite(tray, 0, none)
  expect tray.lay(0, Block(:bar).shifted(0, 1).turned())
  goal = Sprite(tray, 0, none)
  sprite.follow(goal, 0.0)
  expect sprite.spin == -pi / 2.0
  for _ in 0..60 { sprite.follow(goal, 1.0 / 60.0) }
  expect sprite == goal
}

// Hundredths of a cell from its middle, as far as a block's edge is drawn.
type Across = Int where -45 <= it <= 45

test "a press anywhere on a block, as it's drawn, takes that block" (
  lesson: LessonNumber,
  choice: u8,
  twists: List<Twist>,
  place: Place,
  corner: (u8, u8),
  across: (Across, Across),
) {
  var tray = Card(:lesson(lesson)).starting_tray()
  index = Int(choice) % tray.pieces.size

  // A held block can hang over any wall.
  block = twisted(tray.pieces[index].block, twists).moved_to(Cell {
    x: Int(corner.0) % (tray.columns + 1) - 1,
    y: Int(corner.1) % (tray.rows + 1) - 1,
  })

  if place == :on_rack {
    tray.put_on_rack(index, block)
  } else if place == :in_hand or not tray.lay(index, block) {
    tray.hold(index, block)
  }

  sprite = Sprite(tray, index, none)
  (cos, sin) = (sprite.spin.cos(), sprite.spin.sin())
  within_cell = Vector { x: F64(across.0), y: F64(across.1) } * 0.01
  for cell in block.cells {
    arm = (cell_center(cell) + within_cell - block_center(block)) * sprite.station.cell_size
    spun = Vector { x: arm.x * cos - arm.y * sin, y: arm.x * sin + arm.y * cos }
    expect piece_at(tray, sprite.station.center + spun) == index
  }
}
