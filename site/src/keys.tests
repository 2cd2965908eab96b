// Moving blocks by the keys and the buttons.
import test_tabs { wait }
import ./player { blocks, color, hold, is_blue, is_red, open, press, status }

with test_tabs

test "the keys lay a block, and it's drawn where the page says that it is" {
  tab = open("/")
  press(tab, "1 r down right")
  expect blocks(tab) == ["bar, north at B1, south at B3"]
  wait(1s)
  expect is_red(color(tab, "#tray", 340, 120)) and is_blue(color(tab, "#tray", 340, 360))
  press(tab, "backspace")
  expect blocks(tab) == ["bar, on the rack"]
}

test "each button does what it says to the chosen block" {
  tab = open("/?card=4")
  expect tab.is_disabled("Turn") and tab.is_disabled("Undo") and tab.is_disabled("Empty the tray")
  press(tab, "2 down")
  expect blocks(tab) == ["domino, on the rack", "hook, north at A1, south at C2"]
  tab.click("Flip over")
  expect blocks(tab)[1] == "hook, north at C1, south at A2"
  tab.click("Swap poles")
  expect blocks(tab)[1] == "hook, north at A2, south at C1"
  tab.click("Turn")
  expect blocks(tab)[1] == "hook, north at A1, south at B3"
  tab.click("Empty the tray")
  expect blocks(tab)[1] == "hook, on the rack"
  tab.click("Undo")
  expect blocks(tab)[1] == "hook, north at A1, south at B3"
}

test "a block passes over another, and can't be let go there" {
  tab = open("/?card=2")
  press(tab, "1 down down 2 down down")
  expect blocks(tab) == ["bar, north at A2, south at C2", "bar, held above the tray"]
  expect status(tab).starts_with("It doesn't fit")
  press(tab, "down")
  expect status(tab).starts_with("Every block is in")
  expect blocks(tab)[1] == "bar, north at A3, south at C3"
  press(tab, "ctrl+z escape")
  expect status(tab).starts_with("1 block to go")
  expect blocks(tab)[1] == "bar, on the rack"
}

test "swapping a held block's poles leaves it held where it was" {
  tab = open("/?card=3")
  press(tab, "1 down 2 down up right s")
  expect blocks(tab)[1] == "domino, held above the tray"
  press(tab, "right")
  expect blocks(tab)[1] == "domino, north at D1, south at C1"
}

test "keys do nothing without a block to act on" {
  tab = open("/")
  press(tab, "2 r down backspace ctrl+z")
  expect blocks(tab) == ["bar, on the rack"]
}

// A domino lies in four ways, so eleven turns come to three.
test "the other keys repeat" {
  tab = open("/?card=3")
  press(tab, "1 down")
  hold(tab, "right")
  expect blocks(tab)[0] == "domino, north at D1, south at E1"
  press(tab, "backspace")
  hold(tab, "r")
  press(tab, "down")
  expect blocks(tab)[0] == "domino, north at A2, south at A1"
}
