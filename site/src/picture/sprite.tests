import ../rules/block { Cell, Shape }
import ../rules/card { Card, LessonNumber, TraySize }
import ../rules/course { lessons }
import ../rules/game { Twist, twisted }
import ../rules/tray { Place }
import ./bench { bench_height, piece_at }
import ./sheet { block_center, cell_center, sheet_width }

test "a turned block starts out looking as it did, and is at rest within a second" {
  var tray = Card(:lesson(1)).starting_tray()
  var sprite = Sprite(tray, 0, none)
  expect tray.lay(0, Block(:bar).shifted(0, 1).turned())
  goal = Sprite(tray, 0, none)
  sprite.follow(goal, 0.0)
  expect sprite.spin == -pi / 2.0
  for _ in 0..60 { sprite.follow(goal, 1.0 / 60.0) }
  expect sprite == goal
}

// Where a sprite shows a point of its block, which is given in cells.
fn drawn_at(sprite: Sprite, point: Vector) -> Vector {
  (cos, sin) = (sprite.spin.cos(), sprite.spin.sin())
  arm = (point - block_center(sprite.block)) * sprite.station.cell_size
  sprite.station.center + Vector { x: arm.x * cos - arm.y * sin, y: arm.x * sin + arm.y * cos }
}

// Hundredths of a cell from its middle, as far as a block's edge is drawn.
type Across = Int where -45 <= it <= 45

test "a press anywhere on a block, as it's drawn, takes that block" (
  lesson: LessonNumber,
  choice: u8,
  twists: List<Twist>,
  place: Place,
  corner: (u8, u8),
  across: (Across, Across),
) {
  var tray = Card(:lesson(lesson)).starting_tray()
  index = Int(choice) % tray.pieces.size

  // A held block can hang over any wall.
  block = twisted(tray.pieces[index].block, twists).moved_to(Cell {
    x: Int(corner.0) % (tray.columns + 1) - 1,
    y: Int(corner.1) % (tray.rows + 1) - 1,
  })

  if place == :on_rack {
    tray.put_on_rack(index, block)
  } else if place == :in_hand or not tray.lay(index, block) {
    tray.hold(index, block)
  }

  sprite = Sprite(tray, index, none)
  within_cell = Vector { x: F64(across.0), y: F64(across.1) } * 0.01
  for cell in block.cells {
    expect piece_at(tray, drawn_at(sprite, cell_center(cell) + within_cell)) == index
  }
}

fn tray_sizes() -> Set<(Int, Int)> {
  var sizes = Set.of(TraySize.all.map(size => (size.columns, size.rows)))
  for number in 1..=lessons.size {
    answer = Card(:lesson(number)).answer
    sizes.add((answer.columns, answer.rows))
  }

  sizes
}

fn shows_both_discs(sprite: Sprite) -> Bool {
  radius = 0.27 * sprite.station.cell_size
  [sprite.block.north, sprite.block.south].all(pole => {
    disc = drawn_at(sprite, cell_center(pole))
    radius < disc.x < sheet_width - radius and radius < disc.y < bench_height - radius
  })
}

test "any block that's held anywhere over any tray, or over its walls, shows both its discs" {
  poses = Block(each(Shape.all)).poses()
  for (columns, rows) in tray_sizes() {
    var tray = Tray(columns, rows, poses[..1])
    for pose in poses {
      for y in -2..rows {
        for x in -2..columns {
          tray.hold(0, pose.moved_to(Cell { x, y }))
          expect shows_both_discs(Sprite(tray, 0, none))
        }
      }
    }
  }
}
