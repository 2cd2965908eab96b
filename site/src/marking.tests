// Pencil marks.
import random
import test_tabs { BrowserTab, TestColor, css, wait }
import ./commands { carry_out, shortcuts_for }
import ./picture/sheet { Vector, block_center, cell_center }
import ./picture/sprite { Sprite }
import ./player { blocks, color, letter_on_a1, marks, open, point_at, press, standing }
import ./rules/card { Card }
import ./rules/game { Game }

with test_tabs

test "a mark shows on card and paper, over a block, and clear of its cell's middle" {
  set_time_limit(120s)  // It reads over 200 pixels, one at a time.
  tab = open("/?card=2")
  press(tab, "1 down escape")
  for (label, letter) in [("no mark", "N"), ("marked north", "S"), ("marked south", "")] {
    tab.click("A1, {label}")
    for canvas in ["#card-overlay", "#hand"] {
      expect letter_on_a1(tab, canvas) == letter and color(tab, canvas, 190, 110).a == 0
    }
  }
}

// The twelfth card's cells are 76.8 across, and start at (69.6, 48).
test "a press marks the cell that's drawn under it, and one outside the cells marks none" {
  tab = open("/?card=12")
  tab.resize(each(1280, 390), 800)
  scale = tab.bounding_box(css(".target")).width / 600.0
  for (x, y) in [(74, 52), (304, 359), (526, 428), (64, 200), (300, 438)] {
    tab.point_at(css(".target"), F64(x) * scale, F64(y) * scale)
    tab.pointer_down()
    tab.pointer_up()
  }

  expect marks(tab) == ["A1, marked north", "D5, marked north", "F5, marked north"]
}

test "the arrows stay with the card while it has the focus, until a block's number is pressed" {
  tab = open("/?card=2")
  press(tab, "1 down tab tab tab tab up left down right space")
  expect marks(tab) == ["B2, marked north"] and blocks(tab)[0] == "bar, north at A1, south at C1"
  press(tab, "1 down shift+tab enter")
  expect marks(tab) == ["B2, marked south"] and blocks(tab)[0] == "bar, north at A2, south at C2"
}

test "marking with the pointer leaves the arrows with the chosen block" {
  tab = open("/?card=2")
  press(tab, "1 down")
  tab.click("C3, no mark")
  press(tab, "down")
  expect blocks(tab)[0] == "bar, north at A2, south at C2"
}

test "marks alone are saved, reversed and undone, and make a card in progress" {
  tab = open("/?card=2")
  for label in ["A1, no mark", "B1, no mark"] { tab.click(label) }
  press(tab, "ctrl+z shift+s")
  tab.visit("/?card=1")
  expect marks(tab).is_empty() and standing(tab, 2) == ["In progress, 0 taps"]
  tab.visit("/?card=2")
  expect marks(tab) == ["A1, marked south"]
}

const north_color = TestColor { r: 168, g: 38, b: 24, a: 255 }
const south_color = TestColor { r: 24, g: 74, b: 144, a: 255 }

// What's drawn over the paper in a square that reaches this far from its middle.
fn patch(tab: BrowserTab, middle: (Int, Int), reach: Int) -> List<TestColor> {
  wait(200ms)
  List.filled_by(25, index => {
    (across, down) = (index % 5 - 2, index / 5 - 2)
    color(tab, "#hand", middle.0 + across * reach / 2, middle.1 + down * reach / 2)
  })
}

fn is_pencil_tag(color: TestColor) -> Bool { color == TestColor { r: 255, g: 246, b: 184, a: 255 } }

// The corner of the eleventh card's C2 is at (284, 172), and so is the held rod's north.
test "a held rod shows its N over a mark, which comes back when the rod has gone" {
  set_time_limit(120s)  // It holds the rod twice, and reads 75 pixels.
  tab = open("/?card=11")
  tab.set_reduced_motion(true)
  hold_rod = "3 down r left 1 down 6 down down 3 r"
  press(tab, hold_rod)
  expect blocks(tab)[2] == "rod, held above the tray"
  north = patch(tab, (284, 172), 12)
  expect north.has(north_color)

  press(tab, "shift+backspace")
  for label in ["C2, no mark", "C2, marked north"] { tab.click(label) }
  press(tab, hold_rod)
  expect patch(tab, (284, 172), 12) == north
  expect marks(tab) == ["C2, marked south"] and is_pencil_tag(color(tab, "#card-overlay", 273, 161))
  press(tab, "backspace")
  expect patch(tab, (284, 172), 12).any(is_pencil_tag)
}

fn open_all_marked(game: Game) -> BrowserTab {
  tab = open("/?card={game.card.id.code()}")
  tab.set_reduced_motion(true)
  for cell in game.tray.cells() { tab.click("{cell.label()}, no mark") }
  tab
}

// A letter reaches about 0.15 of a cell from the middle of its disc.
fn expect_clear_poles(tab: BrowserTab, sprite: Sprite) {
  (block, size) = (sprite.block, sprite.station.cell_size)
  for (pole, disc) in [(block.north, north_color), (block.south, south_color)] {
    arm = (cell_center(pole) - block_center(block)).rotated(sprite.spin) * size
    middle = sprite.station.center + arm
    seen = patch(
      tab,
      (middle.x.to_int_clamped(), middle.y.to_int_clamped()),
      (0.17 * size).to_int_clamped(),
    )
    expect seen.has(disc) and not seen.any(is_pencil_tag)
  }
}

test "with every cell marked, a block that's held anywhere shows both its letters" {
  set_time_limit(240s)  // It reads 800 pixels, one at a time.
  var game = Game(Card(:lesson(each(5, 11)))), rng = random.new(1), held = 0
  tab = open_all_marked(game)
  keys = ["1", "2", "3", "left", "right", "up", "down", "down", "r", "r", "f"]
  while held < 16 {
    key = keys[rng.below(keys.size)]
    shortcut = shortcuts_for(game).first_where(shortcut => shortcut.keys == key) else continue
    _ = carry_out(shortcut.id, edit game)
    press(tab, key)
    index = game.held() else continue
    expect_clear_poles(tab, Sprite(game.tray, index, none))
    held += 1
  }
}

// The second card's cells are 120 across, so this carries the poles over every part of one.
test "with every cell marked, a block that's dragged anywhere shows both its letters" {
  set_time_limit(240s)  // It reads 450 pixels, one at a time.
  game = Game(Card(:lesson(2)))
  tab = open_all_marked(game)
  var sprite = Sprite(game.tray, 0, none)
  sprite.station.cell_size = 120.0
  point_at(tab, 245, 545)
  tab.pointer_down()
  for y in 200..320 by 40 {
    for x in 260..380 by 40 {
      point_at(tab, x, y)
      sprite.station.center = Vector { x: F64(x), y: F64(y) }
      expect_clear_poles(tab, sprite)
    }
  }
}
