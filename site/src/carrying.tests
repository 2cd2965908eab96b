// However a block is twisted on the way, a drag is one move or none.
import test_tabs { BrowserTab, css }
import ./player { blocks, open, press, status }

with test_tabs

const bench = css(".bench")
const twists = ["r", "f", "s", "r r", "r f", "f r", "s r"]

// This lays the fourth card's domino from B2 to B3. Its last move is from A2.
const lay_domino = "1 r down down right"

// Where that card's hook is when it lies from A1 to C2, and when it's on the rack.
const in_tray = (240.0, 120.0)
const on_rack = (340.0, 545.0)

const right_wall = (470.0, 240.0)

// The domino is in the way here, after each of those twists.
const bottom_left = (120.0, 400.0)

fn carry(tab: BrowserTab, from: (F64, F64), to: (F64, F64), keys: Str) {
  tab.finger_down(bench, from.0, from.1)
  tab.finger_move(bench, to.0, to.1)
  press(tab, keys)
}

type Ending = refused | escape | interrupted

test "a drag that's refused or called off changes no block, and leaves nothing to undo" {
  set_time_limit(120s)  // Each run makes seven drags.
  tab = open("/?card=4")
  from = each(in_tray, on_rack)
  if from == in_tray { press(tab, "2 down") }
  press(tab, lay_domino)
  before = blocks(tab)
  ending = each(Ending.all)
  for keys in twists {
    carry(tab, from, bottom_left, keys)
    expect blocks(tab) == before
    if ending == :escape { press(tab, "escape") }
    if ending == :interrupted { tab.cancel_touch() } else { tab.finger_up() }
    expect blocks(tab) == before
    expect status(tab).starts_with("There's no room") == (ending == :refused)
  }

  press(tab, "ctrl+z")
  expect blocks(tab) == ["domino, north at A2, south at A3", before[1]]
}

test "a block is dropped as it was twisted, and one undo takes back the whole drag" {
  tab = open("/?card=4")
  press(tab, "2 down")
  before = blocks(tab)
  for (keys, poles) in [
    ("r", "north at D1, south at C3"),
    ("r f", "north at C1, south at D3"),
    ("f r", "north at D3, south at C1"),
    ("r s", "north at C3, south at D1"),
  ] {
    carry(tab, in_tray, right_wall, keys)
    tab.finger_up()
    expect blocks(tab)[1] == "hook, {poles}"
    press(tab, "ctrl+z")
    expect blocks(tab) == before
  }
}

test "a block that's dropped on the rack keeps its twists too" {
  tab = open("/?card=4")
  press(tab, "2 down")
  before = blocks(tab)
  carry(tab, in_tray, on_rack, "r s")
  tab.finger_up()
  expect blocks(tab)[1] == "hook, on the rack"
  press(tab, "down")
  expect blocks(tab)[1] == "hook, north at A3, south at B1"
  press(tab, "ctrl+z ctrl+z")
  expect blocks(tab) == before
}
