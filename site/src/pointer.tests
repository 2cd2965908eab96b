// Moving blocks by the mouse or a finger.
import test_tabs { css, wait }
import ./player {
  blocks, chosen, click_at, color, drag, figures, is_red, open, point_at, press, status,
}
import ./second_card { missed_bars, parallel_bars, racked_bars }

with test_tabs

// The second card's bars are on the rack at 245 and 355, and its rows are at 120, 240 and 360.
const top_bar = "bar, north at A1, south at C1"

test "a block is dragged into the tray, along it and out again" {
  tab = open("/?card=2")
  drag(tab, (355, 545), (320, 140))
  expect blocks(tab) == ["bar, on the rack", top_bar]
  drag(tab, (420, 170), (420, 310))
  expect blocks(tab)[1] == "bar, north at A2, south at C2"
  drag(tab, (300, 240), (100, 550))
  expect blocks(tab)[1] == "bar, on the rack"
}

test "a block that's dropped on another goes back, and the page says why" {
  tab = open("/?card=2")
  drag(tab, (245, 545), (300, 120))
  drag(tab, (355, 545), (300, 130))
  expect blocks(tab) == [top_bar, "bar, on the rack"]
  expect status(tab).starts_with("There's no room")
  drag(tab, (355, 545), (300, 360))
  expect not status(tab).starts_with("There's no room")
}

test "a block that's turned on the way and then refused goes back to where it lay" {
  tab = open("/?card=2")
  press(tab, parallel_bars)
  point_at(tab, 300, 360)
  tab.pointer_down()
  point_at(tab, 300, 240)
  press(tab, "r")
  tab.pointer_up()
  expect blocks(tab) == missed_bars
}

test "one click chooses a block, and a second turns it" {
  tab = open("/")
  drag(tab, (300, 545), (300, 240))
  press(tab, "escape")
  click_at(tab, 300, 240)
  expect blocks(tab) == ["bar, north at A2, south at C2"]
  click_at(tab, 300, 240)
  expect blocks(tab) == ["bar, north at B1, south at B3"]
}

test "a second click on the cell that a bar has turned away from does nothing" {
  tab = open("/?card=2")
  press(tab, "1 down down")
  for _ in 0..2 { click_at(tab, 180, 240) }
  expect blocks(tab)[0] == "bar, north at B1, south at B3"
  expect figures(tab) == ["0 taps", "No tap yet"]
  expect chosen(tab) == [blocks(tab)[0]]

  click_at(tab, 60, 240)
  expect figures(tab) == ["1 tap", "43.9° off"]
}

test "a held block is turned by a press on it, even where it hangs over the rack" {
  tab = open("/?card=2")
  press(tab, "1 down 2 down down r")
  expect blocks(tab)[1] == "bar, held above the tray"
  wait(1s)
  (x, y) = each((300, 495), (232, 240))
  expect color(tab, "#hand", x, y).a == 255
  click_at(tab, x, y)
  expect blocks(tab)[1] == "bar, north at C3, south at A3"
}

test "a click on the bare end of the rack lets a held block go, and isn't a tap" {
  tab = open("/?card=3")
  press(tab, "1 down 2 down up")
  expect blocks(tab)[1] == "domino, held above the tray"
  click_at(tab, 20, 545)
  expect blocks(tab) == ["domino, north at A1, south at B1", "domino, on the rack"]
  expect chosen(tab).is_empty() and figures(tab) == ["0 taps", "No tap yet"]
  expect status(tab) == "1 block to go. You can tap the paper at any time."
}

// A pole's disc is of one color, and 65 across. These lines go down through the two discs.
test "a bar that's held over the top wall shows all of both discs, and a press takes it there" {
  tab = open("/?card=2")
  press(tab, "1 down 2 down down 1 r")
  expect blocks(tab)[0] == "bar, held above the tray"
  wait(1s)
  for (x, top, rgb) in [(281, 0, (168, 38, 24)), (303, 180, (24, 74, 144))] {
    on_disc = List.filled_by(36, step => top + 4 * step).filter(y => {
      seen = color(tab, "#hand", x, y)
      (Int(seen.r), Int(seen.g), Int(seen.b)) == rgb
    })

    expect on_disc[0] > top and on_disc[on_disc.size - 1] - on_disc[0] >= 56
  }

  click_at(tab, 305, 320)
  expect blocks(tab)[0] == "bar, north at C1, south at A1"
}

test "a block follows the pointer, and can be turned on the way" {
  tab = open("/")
  point_at(tab, 300, 545)
  tab.pointer_down()
  point_at(tab, 420, 240)
  press(tab, "r")
  wait(1s)
  expect is_red(color(tab, "#hand", 460, 120))

  // The card shades the cells that it would land on, and no others.
  expect color(tab, "#card-overlay", 420, 360).a > 0
    and color(tab, "#card-overlay", 300, 240).a == 0
  tab.pointer_up()
  expect blocks(tab) == ["bar, north at C1, south at C3"]
}

test "Escape, or choosing another block, calls off a drag" {
  tab = open("/?card=2")
  point_at(tab, 245, 545)
  tab.pointer_down()
  point_at(tab, 300, 120)
  press(tab, each("escape", "2"))
  tab.pointer_up()
  expect blocks(tab) == racked_bars
}

test "an interrupted touch moves nothing, and a second finger is ignored" {
  tab = open("/?card=2")
  bench = css(".bench")
  tab.finger_down(bench, 245.0, 545.0)
  tab.finger_move(bench, 300.0, 360.0)
  tab.cancel_touch()
  expect blocks(tab) == racked_bars

  tab.finger_down(bench, 245.0, 545.0)
  tab.finger_move(bench, 300.0, 120.0)
  tab.finger_down(bench, 355.0, 545.0, finger: 2)
  tab.finger_move(bench, 300.0, 360.0, finger: 2)
  tab.finger_up(finger: 2)
  tab.finger_up()
  expect blocks(tab) == [top_bar, "bar, on the rack"]
}

test "a long block that's held by its lower end can be dragged to the rack" {
  tab = open("/")
  press(tab, "1 r down right")
  drag(tab, (300, 400), (300, 545))
  expect blocks(tab) == ["bar, on the rack"]
}
